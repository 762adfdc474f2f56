fn two_funds() -> List<Fund> {
  [
    Fund(FundTerms { name: "design", amount: 30, excludes: [:weather, :rework] }),
    Fund(FundTerms { name: "general", amount: 50, excludes: [:rework] }),
  ]
}

fn balances(funds: [Fund]) -> List<Usd> { funds.map(fund => fund.balance) }

test "a cost empties each fund in turn, and the rest is handed back" {
  var funds = two_funds()
  expect draw(edit funds, :design_gap, 30.01) == 0
  expect balances(funds) == [0, 49.99]
  expect draw(edit funds, :design_gap, 50) == 0.01
  expect balances(funds) == [0, 0]
}

test "a fund that excludes the risk is passed over" {
  var funds = two_funds()
  expect draw(edit funds, :rework, 10) == 10
  expect draw(edit funds, :weather, 60) == 10
  expect balances(funds) == [30, 0]
}

test "a named fund pays first, and the others pay the rest" {
  var funds = two_funds()
  expect draw(edit funds, :design_gap, 20, named: 1) == 0
  expect balances(funds) == [30, 30]
  expect draw(edit funds, :design_gap, 30.01, named: 1) == 0
  expect balances(funds) == [29.99, 0]
  expect draw(edit funds, :design_gap, 30, named: 1) == 0.01
}

test "a named fund that excludes the risk is passed over too" {
  var funds = two_funds()
  expect draw(edit funds, :weather, 60, named: 0) == 10
  expect balances(funds) == [30, 0]
}

test "a saving repays the last fund first, and only for its own risk" {
  var funds = two_funds()
  expect draw(edit funds, :design_gap, 40) == 0
  expect repay(edit funds, :weather, 5) == 5
  expect repay(edit funds, :design_gap, 15) == 0
  expect balances(funds) == [5, 50]
  expect repay(edit funds, :design_gap, 26) == 1
  expect balances(funds) == [30, 50]
}

test "a deposit can be drawn" {
  var funds = two_funds()
  funds[1].deposit(10)
  expect draw(edit funds, :weather, 61) == 1
}

test "with no funds, nothing is paid or repaid" {
  var funds = List<Fund>()
  expect draw(edit funds, :weather, 7) == 7
  expect repay(edit funds, :weather, 7) == 7
}
