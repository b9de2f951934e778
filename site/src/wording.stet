// Puts a student's standing into words.
import ../../share/early_answers { EarlyAnswer }
import ../../share/moves { Move }
import ../../share/places { Limits, Status }
import ../../share/reasons { Cause, Reason }
import ../../src/standings { Student }
import ../../src/state { Stage }

pub table status(current: Status, stage: Stage) -> Str {
  :offered  | :draft => "To be offered"
  :offered  | _      => "Offered"
  :accepted | _      => "Accepted"
  :declined | _      => "Declined"
  :lapsed   | _      => "Not answered"
  :waiting  | :final => "No place"
  :waiting  | _      => "Waiting"
}

pub table early_answer(answer: EarlyAnswer) -> Str {
  :yes => "Yes, if offered"
  :no  => "No, can't go"
}

// Follows the student's name in a sentence.
pub fn move(change: Move) -> Text {
  match (change.was, change.now) {
    (_, none) => "was taken out of the results"
    (_, some(:offered)) => "was offered a place"
    (:waiting, some(now)) => "was entered again, and was still {as_they_left(now)}"
    (_, some(:accepted)) => "accepted"
    (:accepted, some(:declined)) => "withdrew"
    (_, some(:declined)) => "declined"
    (_, some(:lapsed)) => "had no answer in time"
    (:offered, some(:waiting)) => "no longer holds an offer"
    (_, some(:waiting)) => "went back in line"
  }
}

// For a student who comes back to the results with an answer.
pub table as_they_left(current: Status) -> Str {
  :declined => "declined"
  :lapsed   => "passed on"
  else      => "in line"
}

// What the history and a confirmation call a student.
pub fn with_finish(name: Str, rank: Int, school: Str) -> Text {
  "{name} ({ordinal(rank)}, {school})"
}

pub fn ordinal(rank: Int) -> Text {
  ending = match rank % 10 {
    _ if 11 <= rank % 100 <= 13 => "th"
    1 => "st"
    2 => "nd"
    3 => "rd"
    else => "th"
  }

  "{rank}{ending}"
}

// A few words, for the table of all the students.
pub fn why_in_brief(student: Student) -> Str {
  match student.reason?.cause {
    some(:school_limit) => "School at its limit"
    some(:no_places) => "No places left"
    some(:both) => "No places left, and school at its limit"
    none if student.standing.status is :declined | :lapsed => ""
    none => if student.is_school_best { "School's best finisher" } else { "By rank" }
  }
}

// The whole story, for the student's own coach.
pub fn why(student: Student, limits: Limits, stage: Stage) -> Text {
  if student.reason is some(reason) { return why_waiting(reason, student.school, limits, stage) }
  match student.standing.status {
    :declined => "You gave up this place."
    :lapsed => "The offer wasn't answered in time, so a coordinator passed it on."
    _ if student.is_school_best => "Qualified as the best finisher from {student.school}."
    else => "Qualified by rank."
  }
}

fn why_waiting(reason: Reason, school: Str, limits: Limits, stage: Stage) -> Text {
  comes_last = reason.waits_for_free_place and reason.holders_behind > 0 and stage is not :final
  var sentences: List<Text> = [cause_text(reason.cause, school, limits, comes_last)]
  if reason.lower_bests > 0 and reason.cause is not :school_limit {
    finishers = reason.lower_bests.with_noun("lower finisher", "lower finishers")
    sentences.push("{finishers} came first as the best from their school.")
  }

  if comes_last {
    sentences.push(
      "This student is waiting for a free place, and so comes last for an offer that a correction moves."
    )
  }

  if reason.holders_behind > 0 {
    sentences.push(holders_behind_text(reason.holders_behind, comes_last))
  }

  if stage is not :final { sentences.push(outlook(reason)) }
  sentences.join(" ")
}

fn cause_text(cause: Cause, school: Str, limits: Limits, comes_last: Bool) -> Text {
  limit: Text = "{limits.per_school.with_noun("place", "places")}, the most that a school may"
  match cause {
    // A teammate from further back has one of those places, so the limit isn't what passed them.
    :school_limit if comes_last => "{school} holds {limit}."
    :school_limit => "Passed over because {school} already holds {limit}."
    :no_places => "Every place is held."
    :both => "Every place is held, and {school} has {limit}."
  }
}

table holders_behind_text(count: Int, comes_last: Bool) -> Text {
  1 | true  => "1 student who is further back in line holds a place."
  _ | true  => "{count} students who are further back in line hold places."
  1 | false => "1 student who is further back in line has accepted a place, and keeps it."
  _ | false => "{count} students who are further back in line have accepted places, and keep them."
}

fn outlook(reason: Reason) -> Text {
  match (reason.cause, reason.ahead) {
    (:no_places, 0) => "No eligible student is ahead in line."
    (:no_places, ahead) => {
      "{ahead.with_noun("eligible student is", "eligible students are")} ahead in line."
    }
    (_, 0) => "If a teammate gives up a place, this student gets it."
    (_, ahead) => {
      students = ahead.with_noun("student is", "students are")
      "If a teammate gives up a place, {students} ahead in line for it."
    }
  }
}
