// A contest's two tables: every student, and each school's totals.
import fields
import extra/data_table { DataTable }
import ../../src/standings { Board, Student }
import ../../src/state { Stage }
import ./contest_parts { StatusBadge }
import ./wording

data Line { rank: Int, name: Text, school: Text, status: Text, why: Text }
Line is fields.Fields

fn line_for(student: Student, stage: Stage) -> Line {
  Line {
    rank: student.rank,
    name: student.standing.name else "",
    school: student.school,
    status: wording.status(student.standing.status, stage),
    why: wording.why_in_brief(student),
  }
}

pub view FinishingOrder(board: Board) {
  live lines = board.students.map(student => line_for(student, board.stage))

  // A phone has no room for the reasons, and a coach has their own students' above.
  var is_narrow = Window.matches_media("(max-width: 40rem)")
  live columns = [
    data_table.column("rank", "Rank"),
    data_table.column("name", "Student"),
    data_table.column("school", "School", filter: true),
    data_table.column("status", "Status", filter: true),
    data_table.column("why", "Why", sortable: false, hidden: @is_narrow),
  ]
  live table = data_table.table(@lines, line => "{line.rank}", @columns, default_sort: "rank")

  <DataTable
    table={@table}
    class="order"
    cards={false}
    label="Finishing order"
    empty="No results have been entered yet."
  >
    view cell(line, field) {
      student = board.students.get(line.rank - 1) else return
      match field {
        "name" if student.standing.name is none => <span class="muted">"Hidden"</span>
        "name" => <b class.mine={student.is_mine}>{line.name}</b>
        "status" => {
          <StatusBadge status={student.standing.status} stage={board.stage}/>
          if student.standing.early is some(answer) {
            <small class="early-note">"Early answer: {wording.early_answer(answer)}"</small>
          }
        }
        "why" => <span class="muted">{line.why}</span>
        else => "{@table.cell_text(line, field)}"
      }
    }
  </DataTable>
}

data Total { name: Text, entered: Int, accepted: Int, offered: Int, room: Int, undecided: Int? }
Total is fields.Fields

pub view SchoolTotals(board: Board) {
  live totals = board.schools.map(it => Total {
    name: it.name,
    entered: it.entered,
    accepted: it.accepted,
    offered: it.offered,
    room: board.list.limits.per_school - it.accepted - it.offered,
    undecided: it.undecided,
  })

  live early_columns: List<data_table.Column> = if board.is_coordinator and board.stage is :open {
    [data_table.column("undecided", "Waiting with no early answer", width: 240)]
  } else {
    []
  }

  live columns = [
    data_table.column("name", "School"),
    data_table.column("entered", "Students"),
    data_table.column("accepted", "Accepted"),
    data_table.column("offered", "Offers"),
    data_table.column("room", "Room under its limit", width: 180),
  ] + @early_columns
  live table =
    data_table.table(@totals, it => copy it.name, @columns, default_sort: "name", is_paged: false)

  <data_table.Table table={@table} label="Schools" empty="No results have been entered yet."/>
}
