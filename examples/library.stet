// Uses the library without a journal.
import gmp { Account, Contract, FundTerms, Rates }

fn main() {
  var terms = Contract(Rates { fee: 5, contractor_share: 25 })
  terms.add_budget_line("steel", 900)
  terms.add_fund(FundTerms { name: "general", amount: 100, excludes: [:rework] })

  var job = Account(terms)
  job.add_cost("rock", 80, :risk(:site_condition))
  job.add_cost("storm", 60, :risk(:weather))  // The fund has only 20 left for this.

  after = job.reclassify("rock", :approved_scope).after               // Now the fund pays all 60.
  Console.print("{after.ceiling} {after.fee} {after.owner_savings}")  // 1134.00 54.00 30.00
}
