// Coaches' early answers for students who are waiting: who gives and sees them, and what uses them.
import server/scenarios { TestClient, wait }
import ./answers { answering, answering_early, standing_of }
import ./coaches { coach_of }
import ./contests { District, drafted }
import ./main { play }
import ./stages { opened }
import ./history
import ./standings

with scenarios

const results: List<(Text, Text)> = [
  ("Ada", "Lakeside"), ("Ben", "Lakeside"), ("Cam", "Oak Ridge"), ("Dev", "Oak Ridge"),
  ("Eli", "Oak Ridge"), ("Fay", "Lakeside"),
]

// Ada, Ben and Cam have the offers. The coaches are Lakeside's and Oak Ridge's.
fn sent() -> (District, TestClient, TestClient) {
  district = opened(drafted(results, total: 3))
  (copy district, district.coach("Lakeside"), district.coach("Oak Ridge"))
}

// Each of these students' status, and any early answer, as in "waiting yes, declined".
fn where_are(district: District, names: Str) -> Text {
  names.words()
    .list()
    .map(name => {
      standing = standing_of(district, name)
      early: Text = if standing.early is some(answer) { " {answer.name}" } else { "" }
      "{standing.status.name}{early}"
    })
    .join(", ")
}

// ## Giving one

test "a coach gives, changes and clears an early answer, and no offer moves" {
  play(() => {
    (district, _, oak_ridge) = sent()
    oak_ridge.send(answering_early(district, "Dev", :no))
    oak_ridge.send(answering_early(district, "Eli", :yes))
    expect where_are(district, "Dev Eli") == "waiting no, waiting yes"
    oak_ridge.send(answering_early(district, "Dev", :yes))
    oak_ridge.send(answering_early(district, "Eli", none))
    expect where_are(district, "Dev Eli") == "waiting yes, waiting"
    expect district.holders() == "Ada Ben Cam"
  })
}

test "only a waiting student's own coach can give, change or clear an early answer" {
  play(() => {
    (district, lakeside, oak_ridge) = sent()
    oak_ridge.send(answering_early(district, "Eli", :no))
    for other in [copy lakeside, copy district.coordinator] {
      for call in [answering_early(district, "Dev", :yes), answering_early(district, "Eli", none)] {
        expect other.send(call) fails e and e.kind is :forbidden
      }
    }

    expect oak_ridge.send(answering_early(district, "Cam", :yes)) fails e
      and e.message == "That can't be done now. This student holds an offer."
    expect where_are(district, "Cam Dev Eli") == "offered, waiting, waiting no"
  })
}

test "a screen that's behind can't change what a fellow coach has just said" {
  play(() => {
    (district, _, oak_ridge) = sent()
    (fellow, late) =
      (coach_of(district.school("Oak Ridge"), "bo"), answering_early(district, "Dev", :yes))
    oak_ridge.send(answering_early(district, "Dev", :no))
    expect fellow.send(late) fails e and e.code == "changed_elsewhere"
    fellow.send(answering_early(district, "Dev", :yes))
    expect where_are(district, "Dev") == "waiting yes"
  })
}

test "only coordinators are told how many waiting students have no early answer" {
  play(() => {
    (district, lakeside, oak_ridge) = sent()
    oak_ridge.send(answering_early(district, "Eli", :yes))
    lakeside.send(answering_early(district, "Fay", :yes))
    board = Server.standings.board(district.id)
    expect district.coordinator.send(board).schools.map(it => it.undecided) == [some(0), some(1)]
    shown = lakeside.send(board)
    expect shown.schools.all(it => it.undecided is none)
    expect shown.students.filter(it => it.standing.early is not none).map(it => it.rank) == [6]
  })
}

test "making a list final clears its early answers" {
  play(() => {
    (district, lakeside, oak_ridge) = sent()
    oak_ridge.send(answering_early(district, "Dev", :yes))
    for name in ["Ada", "Ben"] { lakeside.send(answering(district, name, :accept)) }
    oak_ridge.send(answering(district, "Cam", :accept))
    district.coordinator.send(Server.stages.finalize(district.id, district.seen()))
    expect oak_ridge.send(answering_early(district, "Dev", :yes)) fails e
      and e.message == "The list is final. A coordinator can reopen it."
    district.coordinator.send(Server.stages.reopen(district.id, district.seen()))
    lakeside.send(answering(district, "Ben", :decline))
    expect where_are(district, "Dev") == "offered"
  })
}
