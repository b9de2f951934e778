// Puts a student's standing into words.
import ../../share/early_answers { EarlyAnswer }
import ../../share/moves { Move }
import ../../share/places { Limits, Status }
import ../../share/reasons { Cause, Reason }
import ../../src/standings { Student }
import ../../src/state { Stage }

pub table status(current: Status, stage: Stage) -> Str {
  :offered  | :draft => "To be offered"
  :offered  | _      => "Offered"
  :accepted | _      => "Accepted"
  :declined | _      => "Declined"
  :lapsed   | _      => "Not answered"
  :waiting  | :final => "No place"
  :waiting  | _      => "Waiting"
}

pub table early_answer(answer: EarlyAnswer) -> Str {
  :yes => "Yes, if offered"
  :no  => "No, can't go"
}

// Follows the student's name in a sentence.
pub fn move(change: Move) -> Text {
  match (change.was, change.now) {
    (_, none) => "was taken out of the results"
    (_, some(:offered)) => "was offered a place"
    (:waiting, some(now)) => "was entered again, and was still {as_they_left(now)}"
    (_, some(:accepted)) => "accepted"
    (:accepted, some(:declined)) => "withdrew"
    (_, some(:declined)) => "declined"
    (_, some(:lapsed)) => "had no answer in time"
    (:offered, some(:waiting)) => "no longer holds an offer"
    (_, some(:waiting)) => "went back in line"
  }
}

// For a student who comes back to the results with an answer.
pub table as_they_left(current: Status) -> Str {
  :declined => "declined"
  :lapsed   => "passed on"
  else      => "in line"
}

// What the history and a confirmation call a student.
pub fn with_finish(name: Str, rank: Int, school: Str) -> Text {
  "{name} ({ordinal(rank)}, {school})"
}

pub fn ordinal(rank: Int) -> Text {
  ending = match rank % 10 {
    _ if 11 <= rank % 100 <= 13 => "th"
    1 => "st"
    2 => "nd"
    3 => "rd"
    else => "th"
  }

  "{rank}{ending}"
}

// A few words, for the table of all the students.
pub fn why_in_brief(student: Student) -> Str {
  match student.reason?.cause {
    some(:school_limit) => "School at its limit"
    some(:no_places) => "No places left"
    some(:both) => "No places left, and school at its limit"
    none if student.standing.status is :declined | :lapsed => ""
    none => if student.is_school_best { "School's best finisher" } else { "By rank" }
  }
}

// The whole story, for the student's own coach.
pub fn why(student: Student, limits: Limits, stage: Stage) -> Text {
  if student.reason is some(reason) { return why_waiting(reason, student.school, limits, stage) }
  match student.standing.status {
    :declined => "You gave up this place."
    :lapsed => "The offer wasn't answered in time, so a coordinator passed it on."
    _ if student.is_school_best => "Qualified as the best finisher from {student.school}."
    else => "Qualified by rank."
  }
}

fn why_waiting(reason: Reason, school: Str, limits: Limits, stage: Stage) -> Text {
  var sentences: List<Text> = [cause_text(reason.cause, school, limits)]
  if reason.lower_bests > 0 and reason.cause is not :school_limit {
    finishers = reason.lower_bests.with_noun("lower finisher", "lower finishers")
    sentences.push("{finishers} came first as the best from their school.")
  }

  if reason.lower_keepers == 1 {
    sentences.push("1 student who is further back in line already had a place, and keeps it.")
  } else if reason.lower_keepers > 1 {
    count = reason.lower_keepers
    sentences.push(
      "{count} students who are further back in line already had places, and keep them."
    )
  }

  if stage is not :final { sentences.push(outlook(reason)) }
  sentences.join(" ")
}

fn cause_text(cause: Cause, school: Str, limits: Limits) -> Text {
  limit: Text = "{limits.per_school.with_noun("place", "places")}, the most that a school may"
  match cause {
    :school_limit => "Passed over because {school} already holds {limit}."
    :no_places => "Every place is held."
    :both => "Every place is held, and {school} has {limit}."
  }
}

fn outlook(reason: Reason) -> Text {
  match (reason.cause, reason.ahead) {
    (:no_places, 0) => "No eligible student is ahead in line."
    (:no_places, ahead) => {
      "{ahead.with_noun("eligible student is", "eligible students are")} ahead in line."
    }
    (_, 0) => "If a teammate gives up a place, this student gets it."
    (_, ahead) => {
      students = ahead.with_noun("student is", "students are")
      "If a teammate gives up a place, {students} ahead in line for it."
    }
  }
}
