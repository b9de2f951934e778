// Reads a finishing order that has been pasted from a spreadsheet. Each line has a name and a
// school, and may begin with a rank.
import csv
import unicode
import extra/data_table/clipboard_text
import ./setup { StudentName }

// `school` is the school's name, as it was typed.
pub data PastedRow { name: StudentName, school: Text }

pub data BadLine { number: Int, reason: Text }

pub fn read_rows(text: Str) -> List<PastedRow> fails BadLine {
  var rows = List<PastedRow>(), last_rank = 0
  for at, line in text.lines() {
    number = at + 1
    cells = cells_of(line) else fail BadLine { number, reason: "A quotation mark is out of place." }
    if cells.is_empty() or (rows.is_empty() and is_heading(cells)) { continue }

    (found_rank, rest) = split_rank(cells)
    [typed_name, school] = rest else fail BadLine {
      number,
      reason: "Give a name and then a school, with a comma between them.",
    }

    if found_rank is some(rank) {
      // The order of the lines is what counts, so ranks that disagree with it are a mistake.
      if rank <= last_rank {
        fail BadLine { number, reason: "Ranks have to go up. Sort the list, and break any ties." }
      }

      last_rank = rank
    }

    name = StudentName.of(typed_name)
      else fail BadLine { number, reason: "Give a name of up to 80 characters." }
    rows.push(PastedRow { name, school })
  }

  rows
}

// A spreadsheet copies its cells with tabs between them, and may add empty ones at the end.
fn cells_of(line: Str) -> List<Text>? {
  rows = if line.has('\t') {
    clipboard_text.read(line)
  } else {
    csv.rows(line, ',') catch _ { return none }
  }

  var cells = copy (rows.first() else return some([]))
  for edit cell in cells { cell = unicode.trim(cell) }
  while cells.last() == "" { _ = cells.pop() }
  cells
}

fn is_heading(cells: [Text]) -> Bool {
  cells.last()?.lower_ascii() is some("school" | "school name")
}

// A rank has a cell of its own, or comes before the name, as in "1. Ada". It's never a name, or a
// line with a blank school would give a student called "1" at a school called "Ada".
fn split_rank(cells: [Text]) -> (Int?, List<Text>) {
  require not cells.is_empty()

  if rank_in(cells[0]) is some(rank) { return (rank, cells[1..]) }
  if cells[0].cut_text(". ") is (start, some(name)) and start.to_int() is some(rank) {
    return (rank, [Text(unicode.trim(name))] + cells[1..])
  }

  (none, cells)
}

fn rank_in(cell: Str) -> Int? { (cell.strip_suffix(".") else cell).to_int() }
