// What has become of a contest's students since its offers were sent, as far as a correction needs
// to know. src/replay.stet reads it from the history.
import ./free_place { Earlier }
import ./places { Entrant, Listing }
import ./qualifying { QualifyingList }
import ./setup { Finisher, Identity, StudentName, is_listing_of }

pub data Past {
  // The names that have been given up, oldest first, each with the id of its student's latest row.
  former: List<Finisher> = [],
  // The students who have left a school's results and haven't come back.
  absent: Map<Identity, Absent> = Map(),
  // The listed students who have had a new offer since they last rejoined.
  reoffered: Set<Listing> = Set(),
  // The listed students who have an early answer, which guards their name as any answer does.
  early_ids: Set<Int> = Set(),
}

// A student as they left. `answered_as` has any earlier names since their first answer, and
// `lost_turn_rank` is their rank, if they had lost their turn.
pub data Absent {
  name: StudentName,
  entrant: Entrant,
  answered_as: List<StudentName> = [],
  is_reoffered: Bool = false,
  lost_turn_rank: Int? = none,
} where not entrant.holds_place()

// Finds the students whom these rows enter again.
pub fn Past.recall(self, list: QualifyingList, rows: [Finisher]) -> Earlier {
  claim every entrant in result.returning {
    any row in rows {
      @absent.get(row.identity()) is some(left)
        and is_entered(row, list)
        and entrant == Entrant { ..left.entrant, id: row.id, school: row.school }
    }
  }

  claim every row in rows {
    if @comes_back(row, list) {
      any it in result.returning { is_listing_of(it, row) }
    }
  }

  claim every listing, rank in result.lost_turns {
    any row in rows {
      listing == (row.id, row.school)
        and is_entered(row, list)
        and @absent.get(row.identity())?.lost_turn_rank == rank
    }
  }

  var earlier = Earlier { reoffered: @reoffered }
  for row in rows {
    if @absent.get(row.identity()) is some(student) and is_entered(row, list) {
      earlier.returning.push(Entrant { ..student.entrant, id: row.id, school: row.school })
      if student.is_reoffered { _ = earlier.reoffered.add(row.listing()) }
      if student.lost_turn_rank is some(rank) { earlier.lost_turns[row.listing()] = rank }
    }
  }

  earlier
}

// Whether this row has the name that a student left its school with, and is new to that school.
pub fn Past.comes_back(self, row: Finisher, list: QualifyingList) -> Bool {
  @absent.has(row.identity()) and is_entered(row, list)
}

// Whether this row is new to its school.
pub fn is_entered(row: Finisher, list: QualifyingList) -> Bool {
  listing = row.listing()
  not list.entrants.any(it => it.has_listing(listing))
}
