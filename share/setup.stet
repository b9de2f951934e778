// What a coordinator enters for a contest. A form shows the message that follows each `where`.
import unicode
import ./places { Entrant, Limits, Listing }
import ./spelling

pub const max_finishers = 1_000

pub type Title = Text
  where not it.is_blank() and it.char_count() <= 100, "Enter a title of up to 100 characters."

pub type Note = Text where it.char_count() <= 1_000, "Keep the note to 1,000 characters."

pub type StudentName = Text
  where not unicode.trim(it).is_empty() and it.char_count() <= 80,
    "Enter a name of up to 80 characters."

pub type Days = Int where 1 <= it <= 60, "Enter a number from 1 to 60."

// The note is for coaches, and might say when and where regionals are.
pub data Details { title: Title, note: Note = "", days_to_answer: Days = 5 }

// `school` is a school's id. `id` stays with the student through any correction.
pub data Finisher { key id: Int, name: StudentName, school: Text }

pub fn Finisher.listing(self) -> Listing { (@id, @school) }

pub spec fn is_listing_of(entrant: Entrant, row: Finisher) -> Bool {
  entrant.id == row.id and entrant.school == row.school
}

// A school's id and a name's key, by which a student is known when they're entered again.
pub type Identity = (Text, Text)

pub fn identity_of(school: Str, name: Str) -> Identity { (school, spelling.name_key(name)) }

pub fn Finisher.identity(self) -> Identity { identity_of(@school, @name) }

// The finishers are in finishing order.
pub data Setup { details: Details, limits: Limits, finishers: List<Finisher> }

pub fn as_entrants(finishers: [Finisher]) -> List<Entrant> {
  finishers.map(it => Entrant { id: it.id, school: it.school })
}

pub fn name_of(id: Int, finishers: [Finisher]) -> Text {
  finishers.first_where(it => it.id == id)?.name else "A student"
}

// Finds the first student who is listed for a second time, and so could hold two places.
pub fn find_repeat(finishers: [Finisher]) -> Size? {
  claim if result is none { places.has_unique_ids(as_entrants(finishers)) }

  var ids = Set<Int>(), students = Set<Identity>()
  for at, finisher in finishers {
    is_new = students.add(finisher.identity())
    if not is_new or not ids.add(finisher.id) { return at }
  }

  none
}
