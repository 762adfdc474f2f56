test "an amount may have a dollar sign, commas and cents" {
  expect amount(each("1200.5", "1,200.50", "$1,200.5")) == 1200.50
}

test "an amount that could be misread is refused" {
  word = each(
    "12,50",
    "1.200",
    "1,2000",
    ",100",
    "0,100",
    "1.2,5",
    "1e3",
    "-5",
    "+5",
    "$",
    ".",
    "1.2.",
    "99999999999999999999",
  )
  expect amount(word) fails Malformed { .. }
}

test "every amount reads back as it's printed" (value: Amount) {
  expect amount(value.text().with_commas()) == value
}

test "a percentage has its sign, and is at most 100" {
  expect percent("3.125%") == 3.125 and percent("100%") == 100
  expect percent(each("5", "0.05", "100.01%", "-1%", "%", "1.00001%")) fails Malformed { .. }
}

test "every cause reads back as it's printed" (why: Cause) { expect cause(cause_name(why)) == why }

test "scope has to say whether it's approved, and isn't a risk" {
  expect cause("scope") fails Malformed { .. }
  expect risk("approved_scope") fails Malformed { .. }
}
