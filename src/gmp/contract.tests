import ./money { max_turnover }

fn clinic() -> Contract {
  var contract = Contract(Rates { fee: 5, contractor_share: 25 })
  contract.add_budget_line("concrete", 800)
  contract.add_allowance("stone", 100)
  contract.add_fund(FundTerms { name: "general", amount: 50 })
  contract
}

test "the job opens with nothing bought and its funds full" {
  opening = clinic().opening()
  expect (opening.original, opening.unbought, opening.funds[0].balance) == (950, 900, 50)
}

test "a name can't be used twice" {
  var contract = clinic()
  name = each("concrete", "stone")
  expect contract.add_budget_line(name, 1) fails :name_taken(_)
  expect contract.add_allowance(name, 1) fails :name_taken(_)
  expect contract.add_fund(FundTerms { name: "general", amount: 1 }) fails :name_taken("general")
  expect contract == clinic()
}

test "savings go to one fund that exists" {
  var contract = clinic()
  expect contract.send_savings_to("stone") fails :no_such_fund("stone")
  contract.send_savings_to("general")
  expect contract.send_savings_to("general") fails :savings_fund_chosen
  expect contract.opening().savings_fund == 0
}

test "amounts that couldn't be added up are refused" {
  var contract = clinic()
  contract.add_budget_line("tower", max_turnover - 950)
  expect contract.add_allowance("sign", 0.01) fails :too_much_money
}
