// What scenes share to set a contest up, change it, and read where it stands.
import calls { Edit, ExportCall, Seen }
import test_tabs { BrowserTab, css }
import server/scenarios { Checkpoint, TestClient, checkpoint, wait }
import ../share/early_answers { EarlyAnswer }
import ../share/places { Limits, PlaceCount }
import ../share/qualifying { QualifyingList }
import ../share/setup { Details, Finisher, Setup }
import ./answers { Answer }
import ./contests { Editable }
import ./schools
import ./stages
import ./standings { Standing }
import ./user_helpers { coach_of, signed_in }

// ## Setting a contest up

// A contest and its coordinator, for other scenes to start from.
pub data District { coordinator: TestClient, id: Text, school_ids: Map<Text, Text> }

// Each student's name and school, in finishing order. A student's id is their rank.
pub type Results = List<(Text, Text)>

// With five places and two for each school, the offers go to each school's best (Ada, Dev, Gia),
// and then to Ben and Eli. Cam is passed over because Lakeside is full, and the places run out
// before Fay and Hal.
pub const three_schools: Results = [
  ("Ada", "Lakeside"), ("Ben", "Lakeside"), ("Cam", "Lakeside"), ("Dev", "Oak Ridge"),
  ("Eli", "Oak Ridge"), ("Fay", "Oak Ridge"), ("Gia", "Westbrook"), ("Hal", "Westbrook"),
]

// With three places and two for each school, the offers go to Ada, Ben and Cam.
pub const two_schools: Results = [
  ("Ada", "Lakeside"), ("Ben", "Lakeside"), ("Cam", "Oak Ridge"), ("Dev", "Oak Ridge"),
  ("Eli", "Oak Ridge"), ("Fay", "Lakeside"),
]

pub fn as_pasted(results: [(Text, Text)]) -> Text {
  results.map(((name, school)) => "{name}, {school}").join("\n")
}

pub fn drafted(
  finishers: [(Text, Text)] = three_schools,
  total: PlaceCount = 5,
  per_school: PlaceCount = 2,
) -> District {
  coordinator = signed_in("admin")
  limits = Limits { places: total, per_school }
  id = coordinator.send(Server.contests.add(Details { title: "Grade 8" }, limits))
  var school_ids = Map<Text, Text>(), listed = List<Finisher>()
  for at, (name, school) in finishers {
    if not school_ids.has(school) {
      school_ids[school] = coordinator.send(Server.schools.add(school))
    }

    listed.push(Finisher { id: at + 1, name, school: school_ids.get(school) else never })
  }

  district = District { coordinator, id, school_ids }
  district.correct(it => { it.finishers = listed })
  district
}

pub fn opened(district: District) -> District {
  district.coordinator.send(Server.stages.send_offers(district.id, district.seen()))
  district
}

// Sends the offers for three places, and gives Lakeside's coach and Oak Ridge's too.
pub fn sent(finishers: [(Text, Text)] = two_schools) -> (District, TestClient, TestClient) {
  district = opened(drafted(finishers, total: 3))
  (copy district, district.coach("Lakeside"), district.coach("Oak Ridge"))
}

pub fn District.school(self, name: Str) -> Text { @school_ids.get(name) else panic("no school") }

// Invites the school's coach, who is called oakridge if it's Oak Ridge.
pub fn District.coach(self, school: Str) -> TestClient {
  coach_of(@school(school), school.lower_ascii().replace(" ", ""))
}

// ## Answering and correcting

// The call that a screen which is up to date would make.
pub fn answering(district: District, name: Str, answer: Answer) -> ExportCall<()> {
  Server.answers.give(district.id, Seen.of(standing_of(district, name)), answer)
}

pub fn answering_early(district: District, name: Str, answer: EarlyAnswer?) -> ExportCall<()> {
  Server.answers.give_early(district.id, Seen.of(standing_of(district, name)), answer)
}

pub fn passing_on(district: District, name: Str) -> ExportCall<()> {
  Server.answers.pass_on(district.id, Seen.of(standing_of(district, name)))
}

pub fn District.correct(self, make_edit: fn(edit Setup)) {
  shown = @editable()
  var wanted = copy shown.setup
  make_edit(edit wanted)
  change = Edit.of(shown.setup, wanted)
  _ = @coordinator.send(
    Server.contests.save(@id, Seen.of(shown.list), change, Seen.of(shown.past.early_ids))
  )
}

// ## Reading where things stand

pub fn District.editable(self) -> Editable { @coordinator.send(Server.contests.editable(@id)) }

pub fn District.seen(self) -> Seen<QualifyingList> { Seen.of(@editable().list) }

// The names of the students who hold an offer or have accepted one, in finishing order.
pub fn District.holders(self) -> Text {
  shown = @editable()
  holding = shown.list.entrants.filter(it => it.holds_place()).map(it => it.id)
  shown.setup.finishers.filter(it => holding.has(it.id)).map(it => copy it.name).join(" ")
}

pub fn standing_of(district: District, name: Str) -> Standing {
  board = district.coordinator.send(Server.standings.board(district.id))
  copy (board.students.first_where(it => it.standing.name == name)
    else panic("no student")).standing
}

// Each of these students' status, and any early answer, as in "waiting yes, declined".
pub fn where_are(district: District, names: Str) -> Text {
  names.words()
    .list()
    .map(name => {
      standing = standing_of(district, name)
      early: Text = if standing.early is some(answer) { " {answer.name}" } else { "" }
      "{standing.status.name}{early}"
    })
    .join(", ")
}

// `show` names the section to open, such as "history".
pub fn screen_of(client: TestClient, district: District, show: Str = "") -> BrowserTab {
  query: Text = if show.is_empty() { "" } else { "?show={show}" }
  client.open_tab("/contests/{district.id}{query}")
}

pub fn editor_of(district: District) -> BrowserTab {
  district.coordinator.open_tab("/contests/{district.id}/edit")
}

// The text of each row of the table that's showing, with a bar between its cells.
pub fn table_rows(tab: BrowserTab) -> List<Text> {
  width = tab.count(css("thead th"))
  tab.texts(css("tbody :is(td, th)")).chunks(width).map(cells => cells.join(" | "))
}

// ## Email

// Begins once the mail that's already queued has gone.
pub fn from_now() -> Checkpoint {
  wait(1m)
  checkpoint()
}

// The first line of each mail that this coach has been sent.
pub fn news(name: Str, since: Checkpoint) -> List<Text> {
  wait(20s)
  since.outgoing_calls("MAIL {name}@example.com").map(sent => Text(sent.body.lines()[0]))
}
