// Puts a student's standing into words.
import ../../share/places { Status }
import ../../src/state { Stage }

pub table status(current: Status, stage: Stage) -> Str {
  :offered  | :draft => "To be offered"
  :offered  | _      => "Offered"
  :accepted | _      => "Accepted"
  :declined | _      => "Declined"
  :lapsed   | _      => "Not answered"
  :waiting  | :final => "No place"
  :waiting  | _      => "Waiting"
}

pub fn ordinal(rank: Int) -> Text {
  ending = match rank % 10 {
    _ if 11 <= rank % 100 <= 13 => "th"
    1 => "st"
    2 => "nd"
    3 => "rd"
    else => "th"
  }

  "{rank}{ending}"
}

expect [1, 2, 3, 4, 11, 13, 21, 112].map(ordinal).join(" ")
  == "1st 2nd 3rd 4th 11th 13th 21st 112th"
