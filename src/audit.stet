// What a ledger has to say, in terms that an adviser could check from its rulings alone. The claims
// on `ledger.replay` use these terms. Keep them apart from the code that they judge.
//
// Each subject has a file of its own in audit/, and they share these imports.
part audit/rulings
part audit/notices
part audit/savings
part audit/limits
part audit/months
part audit/surcharges
part audit/faults
part audit/refunds
part audit/claims
part audit/next_increase
part audit/missing_years

import time { Date, YearMonth }
import ./apartment { is_highest, is_within }
import ./bank
import ./calendar { month_number }
import ./claims { Claim, Owed }
import ./history { Complaint, History, Notice, Tenancy, Violation }
import ./ledger { Refund }
import ./money { Money, Percent, Rent }
import ./monthly { Row }
import ./outlook { Limit, Outlook }
import ./rents { Demand, Ruling, drawn_from }
import ./rules { ClaimRules, Rules }
import ./surcharges { Account }
