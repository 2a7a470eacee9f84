// What a foreman asks for, what they're told it costs, and the steps that a request goes through.
import time
import ./classes { Strip }
import ./money { Price }
import ./points { Run }

pub type Note = Text where it.char_count() <= 500, "Keep that to 500 characters."

pub type Explanation = Text
  where not it.is_blank() and it.char_count() <= 500, "Say why, in up to 500 characters."

pub data Order { kind_id: Text, run: Run, needed_by: time.Date, note: Note = "" }

// An order's points as they were sorted under `revision`, and the price of each repeat.
pub data Quote { strip: Strip, revision: Int, price: Price }

pub table Status | label: Str  | is_open: Bool {
  waiting        | "Waiting"   | true
  accepted       | "Accepted"  | true
  staked         | "Staked"    | false
  declined       | "Declined"  | false
  withdrawn      | "Withdrawn" | false
}

pub type Step =
  | asked
  | changed
  | withdrew
  | accepted
  | declined
  | staked
  | struck
  | disputed
  | upheld
  | waived
