// Puts a student's standing into words.
import ../../share/places { Status }
import ../../src/state { Stage }

pub table status(current: Status, stage: Stage) -> Str {
  :offered  | :draft => "To be offered"
  :offered  | _      => "Offered"
  :accepted | _      => "Accepted"
  :declined | _      => "Declined"
  :lapsed   | _      => "Not answered"
  :waiting  | :final => "No place"
  :waiting  | _      => "Waiting"
}
