// What tests share to make up a qualifying list, and early answers for it. A student's id is their
// rank.
import ./early_answers { ByStudent }
import ./places { Entrant, Limits, PlaceCount }
import ./qualifying { QualifyingList, Step, list_of }

// Generated lists have few schools and places, so that they often meet their limits.
pub type School = a | b | c | d
pub type Few = Int where 1 <= it <= 6

// Each letter is a student from the school with that letter, in finishing order.
pub fn field(schools: Str) -> List<Entrant> {
  List.filled_by(schools.size, at => Entrant { id: at + 1, school: "{Char(schools[at])}" })
}

// Each student's school, in capitals if they hold a place.
pub fn holders(entrants: [Entrant]) -> Text {
  entrants
    .map(it => if it.holds_place() { it.school.upper_ascii() } else { copy it.school })
    .join("")
}

pub fn new_list(schools: Str, total: PlaceCount, per_school: PlaceCount) -> QualifyingList {
  limits = Limits { places: total, per_school }
  list_of(limits, places.with_offers(field(schools), limits))
}

// Takes each step for the student with that rank.
pub fn stepped(start: QualifyingList, steps: [(Int, Step)]) -> QualifyingList {
  var list = copy start
  for (rank, step) in steps {
    list = list.after_step(rank - 1, step) else panic("not allowed")
  }

  list
}

// Reads a letter for each student: a y or an n for their early answer, or a dot if they have none.
pub fn early_answers_in(letters: Str) -> ByStudent {
  var answers: ByStudent = Map()
  for at, letter in letters.bytes {
    if letter != '.' {
      answers[at + 1] = if letter == 'y' { :yes } else { :no }
    }
  }

  answers
}

// What a generated student's coach says early. Both kinds of no are the same answer. Having two
// makes a no twice as likely, so that a place often passes several in a row.
pub table Plan | letter: Str {
  unsure       | "."
  yes          | "y"
  no           | "n"
  also_no      | "n"
}

// A list of these students and then two more, with the early answers that they planned.
pub fn planned(
  students: [(School, Plan)],
  total: Few,
  per_school: Few,
) -> (QualifyingList, ByStudent) {
  list = new_list(students.map(it => it.0.name).join("") + "ab", total, per_school)
  (list, early_answers_in(students.map(it => it.1.letter).join("")))
}
