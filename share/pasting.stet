// Reads a finishing order that has been pasted from a spreadsheet. Each line has a name and a
// school, and may begin with a rank.
import csv
import unicode
import extra/data_table/clipboard_text
import ./setup { StudentName }
import ./spelling

// `school` is the school's name, as it was typed.
pub data PastedRow { name: StudentName, school: Text }

pub data BadLine { number: Int, reason: Text }

pub fn read_rows(text: Str) -> List<PastedRow> fails BadLine {
  var rows = List<PastedRow>(), last_rank = 0
  for at, line in text.lines() {
    number = at + 1
    cells = cells_of(line) else fail BadLine { number, reason: "A quotation mark is out of place." }
    if cells.is_empty() or (rows.is_empty() and is_heading(cells)) { continue }

    (found_rank, rest) = split_rank(cells)
    [typed_name, school] = rest else fail BadLine {
      number,
      reason: "Give a name and then a school, with a comma between them.",
    }

    if found_rank is some(rank) {
      // The order of the lines is what counts, so ranks that disagree with it are a mistake.
      if rank <= last_rank {
        fail BadLine { number, reason: "Ranks have to go up. Sort the list, and break any ties." }
      }

      last_rank = rank
    } else if has_digit(split_word(typed_name).0) {
      // It may be a rank in some other form, and could hide a tie.
      fail BadLine {
        number,
        reason: "Write a rank like “2.” or “2nd”, with a space after it. A name that has a digit in its first word needs a rank before it.",
      }
    }

    name = StudentName.of(typed_name)
      else fail BadLine { number, reason: "Give a name of up to 80 characters." }
    rows.push(PastedRow { name, school })
  }

  rows
}

// A spreadsheet copies its cells with tabs between them, and may add empty ones at the end.
fn cells_of(line: Str) -> List<Text>? {
  rows = if line.has('\t') {
    clipboard_text.read(line)
  } else {
    csv.rows(line, ',') catch _ { return none }
  }

  var cells = copy (rows.first() else return some([]))
  for edit cell in cells { cell = unicode.trim(cell) }
  while cells.last() == "" { _ = cells.pop() }
  cells
}

fn is_heading(cells: [Text]) -> Bool {
  cells.last()?.lower_ascii() is some("school" | "school name")
}

// A rank has a cell of its own, or comes before the name, as in "1. Ada". It's never a name, or a
// line with a blank school would give a student called "1" at a school called "Ada".
fn split_rank(cells: [Text]) -> (Int?, List<Text>) {
  require not cells.is_empty()

  (word, name) = split_word(cells[0])
  rank = rank_in(word) else return (none, cells)
  (rank, if name.is_empty() { cells[1..] } else { [name] + cells[1..] })
}

// Gives the first word as it reads, in lower case, and the rest as it was typed.
fn split_word(text: Str) -> (Text, Text) {
  start = unicode.split_prefix_where(text, c => c.is_space() or unicode.is_default_ignorable(c)).1
  (word, rest) = unicode.split_prefix_where(start, c => not c.is_space())
  (spelling.name_key(word), unicode.trim(rest))
}

fn rank_in(word: Str) -> Int? {
  (digits, ending) = unicode.split_prefix_where(word, c => c is '0'..='9')
  if ending is "" | "." | ")" | "st" | "nd" | "rd" | "th" { digits.to_int() } else { none }
}

// In any script, and even in a circle.
fn has_digit(word: Str) -> Bool {
  word.chars.any(c => unicode.category(c) is :decimal_number | :other_number)
}
