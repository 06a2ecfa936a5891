// Replays a regulated apartment's history into its lawful rent. Other projects import this module,
// which has `replay` and every type that it takes or gives.
pub module

import time { Date }
import ./src/apartment
import ./src/bank
import ./src/claims
import ./src/history as past
import ./src/ledger
import ./src/money
import ./src/monthly
import ./src/outlook
import ./src/rents
import ./src/rules as city
import ./src/surcharges

// Works out the rent from the first tenancy's first month through the month of `today`.
pub fn replay(rules: Rules, history: History, today: Date) -> Ledger fails Flaw | Unanswerable {
  claim same as ledger.replay

  ledger.replay(rules, history, today)
}

pub type Money = money.Money
pub type Amount = money.Amount
pub type Rent = money.Rent
pub type Percent = money.Percent
pub type Rate = money.Rate

// A city's rules.
pub type Rules = city.Rules
pub type Allowance = city.Allowance
pub type Allowances = city.Allowances
pub type Vacancy = city.Vacancy
pub type VacancyIncrease = city.VacancyIncrease
pub type ClaimRules = city.ClaimRules
pub type Count = city.Count
pub type Months = city.Months

// An apartment's history.
pub type History = past.History
pub type Tenancy = past.Tenancy
pub type Complaint = past.Complaint
pub type Repayment = past.Repayment
pub type Notice = past.Notice
pub type Improvement = past.Improvement
pub type Violation = past.Violation
pub type Charge = past.Charge

// The answer.
pub type Ledger = ledger.Ledger
pub type Row = monthly.Row
pub type Ruling = rents.Ruling
pub type Demand = rents.Demand
pub type Verdict = apartment.Verdict
pub type Defect = apartment.Defect
pub type Draw = bank.Draw
pub type Entry = bank.Entry
pub type Account = surcharges.Account
pub type Refund = ledger.Refund
pub type Owed = claims.Owed
pub type Claim = claims.Claim
pub type Unpaid = claims.Unpaid
pub type Outlook = outlook.Outlook
pub type ByNotice = outlook.ByNotice
pub type ByLease = outlook.ByLease
pub type Limit = outlook.Limit
pub type Provisional = outlook.Provisional

// Why there's no answer.
pub type Flaw = past.Flaw
pub type Unanswerable = ledger.Unanswerable
