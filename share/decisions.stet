// How an officer can change a pallet's stage. Neither clears it for a market.
import ./status { Status }

pub table Decision | title: Str        | done: Str {
  return_to_store  | "Return to store" | "Returned to store"
  cancel           | "Cancel pallet"   | "Cancelled"
}

pub table applies(decision: Decision, standing: Status) -> Bool {
  :cancel          | :held or :cleared => true
  :return_to_store | :held or :cleared => false
  :return_to_store | _                 => true
  _                | _                 => false
}
