// What an officer can decide about a pallet. None of these clears it for a market.
import ./status { Status }

pub table Decision | title: Str           | done: Str {
  follow_up        | "Record a follow-up" | "Followed up"
  return_to_store  | "Return to store"    | "Returned to store"
  cancel           | "Cancel pallet"      | "Cancelled"
}

pub table applies(decision: Decision, standing: Status) -> Bool {
  :follow_up       | :at_risk          => true
  :cancel          | :held or :cleared => true
  :return_to_store | :held or :cleared => false
  :return_to_store | _                 => true
  _                | _                 => false
}
