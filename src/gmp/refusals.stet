// Why the library turns an entry down.
import ./money { max_turnover }

pub type Refusal = name_taken(Text) | no_such_fund(Text) | savings_fund_chosen | too_much_money

pub Refusal is Shown {
  fn text(self) -> Text {
    match self {
      :name_taken(name) => "the name {name} is already taken"
      :no_such_fund(name) => "there's no fund named {name}"
      :savings_fund_chosen => "a fund already receives the savings"
      :too_much_money => "the amounts add up to more than {max_turnover.text().with_commas()}"
    }
  }
}
