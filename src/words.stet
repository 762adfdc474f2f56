// How a journal spells amounts, percentages and causes.
import ./gmp/causes { Cause, Risk }
import ./gmp/money { Amount, Percent, Points, Usd }

pub data Malformed { message: Text }

const numeral = ascii_set("0123456789.")

// Reads an amount such as 1200, 1,200.5 or $1,200.50.
pub fn amount(word: Str) -> Amount {
  read_amount(word.trim_prefix("$"))
    else fail Malformed { message: "expected an amount such as 1,200.50, but found {word}" }
}

// Commas have to be between thousands, and there are at most two places. Otherwise 12,50 and 1.200
// would be misread by a factor of 100 or 1,000.
fn read_amount(word: Str) -> Amount? {
  digits = word.replace(",", "")
  (_, cents) = digits.cut('.')
  if not is_numeral(digits) or (cents else "").size > 2 { return none }
  value = try Usd.read(digits)
  if word != digits and not value.text().with_commas().starts_with(word) { return none }
  Amount.of(value)
}

pub fn percent(word: Str) -> Percent {
  read_percent(word) else fail Malformed {
    message: "expected 0% to 100%, with at most four places, but found {word}",
  }
}

fn read_percent(word: Str) -> Percent? {
  digits = try word.strip_suffix("%")
  if not is_numeral(digits) { return none }
  Percent.of(try Points.read(digits))
}

fn is_numeral(word: Str) -> Bool { word.bytes.all(byte => numeral.has(byte)) }

pub fn risk(word: Str) -> Risk {
  Risk.from_name(word) else fail Malformed { message: "{word} isn't one of {risk_names()}" }
}

pub fn cause(word: Str) -> Cause {
  if word == "approved_scope" { return :approved_scope }
  if word == "unapproved_scope" { return :unapproved_scope }
  if Risk.from_name(word) is some(named) { return :risk(named) }
  fail Malformed { message: "{word} isn't one of approved_scope, unapproved_scope, {risk_names()}" }
}

pub fn cause_name(why: Cause) -> Text {
  match why {
    :approved_scope => "approved_scope"
    :unapproved_scope => "unapproved_scope"
    :risk(named) => named.name
  }
}

fn risk_names() -> Text { Risk.all.map(named => named.name).join(", ") }
