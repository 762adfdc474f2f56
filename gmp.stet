// Keeps the account of a building job that has a guaranteed maximum price. Draw up a Contract, open
// an Account on it, enter what happens on the job, and ask for a Statement at any time.
pub module

import ./src/gmp/account
import ./src/gmp/causes
import ./src/gmp/changes
import ./src/gmp/contingency
import ./src/gmp/contract
import ./src/gmp/ledger
import ./src/gmp/money
import ./src/gmp/refusals
import ./src/gmp/revisions
import ./src/gmp/routing
import ./src/gmp/statement

// The contract.
pub type Contract = contract.Contract
pub type Rates = statement.Rates
pub type FundTerms = contingency.FundTerms

// The job, and what its calls take and give.
pub type Account = account.Account
pub type Cause = causes.Cause
pub type Risk = causes.Risk
pub type Statement = statement.Statement
pub type Revision = revisions.Revision
pub type Rerouted = revisions.Rerouted
pub type Routing = routing.Routing
pub type Refusal = refusals.Refusal

// What can be read from an account's `ledger`.
pub type Ledger = ledger.Ledger
pub type Change = changes.Change
pub type Reason = changes.Reason
pub type Position = routing.Position
pub type Fund = contingency.Fund
pub type ByRisk = causes.ByRisk

// Money and percentages.
pub type Usd = money.Usd
pub type Amount = money.Amount
pub type Points = money.Points
pub type Percent = money.Percent
pub const max_turnover: Usd = money.max_turnover
