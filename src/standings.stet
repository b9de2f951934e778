// Where each contest stands, for coaches and coordinators alike.
import server/backend { User }
import ../share/early_answers { EarlyAnswer }
import ../share/places { Entrant, Status }
import ../share/qualifying { QualifyingList }
import ../share/reasons { Reason }
import ../share/setup { Details }
import ./access { Viewer }
import ./history
import ./state { Coaches, Schools, Stage, State }

// What has become of a contest's places. The three add up to all of them.
pub data Tally { accepted: Int, offered: Int, unfilled: Int }

pub data Summary {
  key id: Text,
  title: Text,
  stage: Stage,
  entrant_count: Int,
  tally: Tally,
  my_open_offers: Int,
}

// Newest first.
export query overview(user: User, db: State) -> List<Summary> {
  viewer = access.viewer(db, user)
  access.contest_ids(db, viewer).map(id => {
    contest = access.contest(db, viewer, id)
    Summary {
      id,
      title: contest.details.title,
      stage: contest.stage,
      entrant_count: contest.list.entrants.size,
      tally: tally(contest.list),
      my_open_offers: count(
        contest.list.entrants.filter(it => viewer.coaches(it.school)),
        :offered,
      ),
    }
  })
}

// All that a decision about one student rests on. `name` and `early` are none for another school's
// student, and `due` is there while they hold an offer that has been sent.
pub data Standing { id: Int, name: Text?, status: Status, due: Moment?, early: EarlyAnswer? }

// `school` is the school's name, and `reason` is there for a student who is waiting.
pub data Student {
  standing: Standing,
  rank: Int,
  school: Text,
  is_school_best: Bool,
  is_mine: Bool,
  reason: Reason?,
}

// `undecided` counts its waiting students who have no early answer, and is only for coordinators.
pub data SchoolTotal {
  name: Text,
  entered: Int,
  accepted: Int,
  offered: Int,
  undecided: Int?,
  has_coach: Bool,
}

// All that a contest's screen shows.
pub data Board {
  id: Text,
  details: Details,
  stage: Stage,
  list: QualifyingList,
  tally: Tally,
  students: List<Student>,
  schools: List<SchoolTotal>,
  is_coordinator: Bool,
  is_coach: Bool,
}

export query board(user: User, db: State, id: Text) -> Board {
  viewer = access.viewer(db, user)
  contest = access.contest(db, viewer, id)
  standings = contest.list.entrants.map(entrant => standing(db, viewer, id, entrant))
  rows_put_back = history.rows_put_back(db.history, id, contest.list.entrants)
  Board {
    id,
    details: contest.details,
    stage: contest.stage,
    list: contest.list,
    tally: tally(contest.list),
    students: students(db.schools, viewer, contest.list, standings, rows_put_back),
    schools: school_totals(db.schools, db.coaches, viewer, contest.list, standings),
    is_coordinator: viewer.is_coordinator,
    is_coach: viewer.school_id is not none,
  }
}

fn students(
  schools: Schools,
  viewer: Viewer,
  list: QualifyingList,
  standings: [Standing],
  rows_put_back: Set<Int>,
) -> List<Student> {
  why_waiting = reasons.reasons(list, rows_put_back)
  List.filled_by(list.entrants.size, at => {
    entrant = list.entrants[at]
    Student {
      standing: standings[at],
      rank: at + 1,
      school: school_name(schools, entrant.school),
      is_school_best: places.is_school_best(list.entrants, at),
      is_mine: viewer.coaches(entrant.school),
      reason: why_waiting[at],
    }
  })
}

pub fn standing(db: State, viewer: Viewer, contest_id: Str, entrant: Entrant) -> Standing {
  name = access.student_name(db, viewer, contest_id, entrant.id)
  due = db.deadlines.get((contest_id, entrant.id))
  early = access.early_answer(db, viewer, contest_id, entrant.id)
  Standing { id: entrant.id, name, status: entrant.status, due, early }
}

fn school_totals(
  schools: Schools,
  coaches: Coaches,
  viewer: Viewer,
  list: QualifyingList,
  standings: [Standing],
) -> List<SchoolTotal> {
  early_ids = Set.of(standings.filter(it => it.early is not none).map(it => it.id))
  var totals = List<SchoolTotal>()
  for school_id in Set.of(list.entrants.map(it => copy it.school)) {
    team = list.entrants.filter(it => it.school == school_id)
    undecided = team.count(it => it.status is :waiting and not early_ids.has(it.id))
    totals.push(SchoolTotal {
      name: school_name(schools, school_id),
      entered: team.size,
      accepted: count(team, :accepted),
      offered: count(team, :offered),
      undecided: if viewer.is_coordinator { undecided } else { none },
      has_coach: coaches.count_by(it => it.school, school_id) > 0,
    })
  }

  totals
}

fn school_name(schools: Schools, id: Str) -> Text {
  schools.get(id)?.name else panic("a student's school exists")
}

fn tally(list: QualifyingList) -> Tally {
  (accepted, offered) = (count(list.entrants, :accepted), count(list.entrants, :offered))
  Tally { accepted, offered, unfilled: list.limits.places - accepted - offered }
}

fn count(entrants: [Entrant], status: Status) -> Int { entrants.count(it => it.status == status) }
