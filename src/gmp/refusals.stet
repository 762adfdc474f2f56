// Why the library turns an entry down.
import ./money { Usd, max_turnover }

pub type Refusal =
  | name_taken(Text)
  | no_such_fund(Text)
  | savings_fund_chosen
  | no_such_budget_line(Text)
  | already_awarded(Text)
  | no_such_allowance(Text)
  | already_settled(Text)
  | no_such_subcontract(Text)
  | nothing_to_credit(Text)
  | credit_too_large(left: Usd)
  | same_fund(Text)
  | no_such_entry(Text)
  | allowance_has_no_cause(Text)
  | move_has_no_cause(Text)
  | not_awaiting_approval(Text)
  | still_unawarded(Text)
  | still_unsettled(Text)
  | job_closed
  | over_refund(Text)
  | too_much_money

pub Refusal is Shown {
  fn text(self) -> Text {
    match self {
      :name_taken(name) => "the name {name} is already taken"
      :no_such_fund(name) => "there's no fund named {name}"
      :savings_fund_chosen => "a fund already receives the savings"
      :no_such_budget_line(name) => "there's no budget line named {name}"
      :already_awarded(name) => "{name} has already been awarded"
      :no_such_allowance(name) => "there's no allowance named {name}"
      :already_settled(name) => "{name} has already been settled"
      :no_such_subcontract(name) => "no subcontract has been awarded for {name}"
      :nothing_to_credit(name) => "no award, cost or settled allowance is named {name}"
      :credit_too_large(left) => "only {left.text().with_commas()} is left to credit"
      :same_fund(name) => "{name} can't transfer to itself"
      :no_such_entry(name) => "no award, cost or credit named {name} has been entered"
      :allowance_has_no_cause(name) => "{name} is an allowance, so it has no cause to change"
      :move_has_no_cause(name) => "{name} only moves money, so it has no cause to change"
      :not_awaiting_approval(name) => "{name} isn't an unapproved scope change"
      :still_unawarded(name) => "the job can't close until {name} has been awarded"
      :still_unsettled(name) => "the job can't close until {name} has been settled"
      :job_closed => "the job is closed, so its entries can only be approved or reclassified"
      :over_refund(name) => "{name} would give the owner back more than the owner had paid"
      :too_much_money => "the amounts add up to more than {max_turnover.text().with_commas()}"
    }
  }
}
