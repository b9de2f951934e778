import ./disguises { Unseen }

fn pairs(text: Str) -> List<Text> { read_rows(text).map(it => "{it.name}|{it.school}") }

expect pairs("") == []
expect pairs("Ada Li, Lakeside\r\n\r\n Ben ,Oak Ridge,,\n") == ["Ada Li|Lakeside", "Ben|Oak Ridge"]
expect pairs(`"Li, Ada",Lakeside`) == ["Li, Ada|Lakeside"]

// A spreadsheet's cells may have commas, and its ranks may have gaps.
expect pairs("Rank\tName\tSchool\n1\tLi, Ada\tLakeside\n3.\tBen\tOak Ridge\t")
  == ["Li, Ada|Lakeside", "Ben|Oak Ridge"]

expect pairs("\"Ada \"\"Al\"\" Li\"\tLakeside") == [`Ada "Al" Li|Lakeside`]

test "a line that can't be read is named, counting blank ones" {
  bad = each("Ben", "Ben,", ",Lakeside", "Li, Ben, Lakeside", "Ben, Lakeside, 97", `"Ben, Lakeside`)
  expect read_rows("Ada, Lakeside\n\n{bad}") fails BadLine { number: 3, .. }
}

test "a tie or an unsorted list is refused" {
  expect read_rows("2, Ada, Lakeside\n{each(1, 2)}, Ben, Lakeside") fails BadLine { number: 2, .. }
}

test "a ranked line with no school isn't read as a student who is called by their rank" {
  expect read_rows("1\tAda\tLakeside\n2\tBen Ito\t") fails BadLine { number: 2, .. }
}

test "a numbered list's ranks aren't part of its names, and its ties are refused" {
  expect pairs("1. Ada Li, Lakeside\n2. Ben, Oak Ridge") == ["Ada Li|Lakeside", "Ben|Oak Ridge"]
  expect read_rows("1. Ada, Lakeside\n1. Ben, Lakeside") fails BadLine { number: 2, .. }
}

test "a rank is read in each of its forms, and a tie is refused" {
  starts = each(
    ["1) ", "2) ", "3) "],
    ["1 ", "2 ", "3 "],
    ["1st ", "2nd ", "3rd "],
    ["1st, ", "2nd, ", "3rd, "],
    ["1.\u{a0}", "2.\u{a0}", "3.\u{a0}"],
    ["1.\u{a0}\u{a0} ", "2.\u{a0}\u{a0} ", "3.\u{a0}\u{a0} "],
  )

  first_two: Text = "{starts[0]}Ada, Lakeside\n{starts[1]}Cam, Oak Ridge"
  expect read_rows("{first_two}\n{starts[1]}Dev, Oak Ridge") fails BadLine { number: 3, .. }
  expect pairs("{first_two}\n{starts[2]}Dev, Oak Ridge")
    == ["Ada|Lakeside", "Cam|Oak Ridge", "Dev|Oak Ridge"]
}

test "a rank in another form is refused, and not guessed at" {
  name = each("T2 Ben", "#2 Ben", "=2 Ben", "2.Ben")
  expect read_rows("1. Ada, Lakeside\n{name}, Lakeside") fails BadLine { number: 2, .. }
}

// Any other digit is part of a name or a school.
expect pairs("Ada Li, PS 118\n1, A17, Lakeside") == ["Ada Li|PS 118", "A17|Lakeside"]

type Layout = tabs | commas | numbered | numbered_with_tab | no_ranks

fn line(layout: Layout, rank: Int, name: Str, school: Str) -> Text {
  match layout {
    :tabs => "{rank}\t{name}\t{school}"
    :commas => "{rank}, {name}, {school}"
    :numbered => "{rank}. {name}, {school}"
    :numbered_with_tab => "{rank}.\t{name}, {school}"
    :no_ranks => "{name}\t{school}"
  }
}

data Written { is_tied: Bool, has_name: Bool, has_school: Bool }

test "results are read as they were written, or refused at their first flaw" (
  layout: Layout,
  good_lines: u8,
  last: Written,
) {
  size = Int(good_lines % 12) + 1
  var lines = List.filled_by(size, at => line(layout, at + 1, "Ada {at}", "PS {at}"))
  (name, school) =
    (if last.has_name { "Ben" } else { "" }, if last.has_school { "Elm" } else { "" })
  lines.push(line(layout, if last.is_tied { size } else { size + 1 }, name, school))
  text = lines.join("\n")
  written = List.filled_by(size, at => "Ada {at}|PS {at}")

  if layout is :numbered_with_tab {
    // A tab makes these a spreadsheet's cells, and so "Ada 0, PS 0" is a name with no school.
    expect read_rows(text) fails BadLine { number: 1, .. }
  } else if layout is :no_ranks and not last.has_name and not last.has_school {
    expect pairs(text) == written
  } else if last.has_name and last.has_school and (layout is :no_ranks or not last.is_tied) {
    expect pairs(text) == written + ["Ben|Elm"]
  } else {
    expect read_rows(text) fails bad and bad.number == size + 1
  }
}

// ## However a list is numbered

table Mark | before: Str | after: Str | is_known: Bool {
  bare     | ""          | ""         | true
  dot      | ""          | "."        | true
  bracket  | ""          | ")"        | true
  ordinal  | ""          | "th"       | true
  capitals | ""          | "TH"       | true
  tied     | "T"         | ""         | false
  hash     | "#"         | ""         | false
  equal    | "="         | ""         | false
  signed   | "+"         | "."        | false
  enclosed | "("         | ")"        | false
  colon    | ""          | ":"        | false
  doubled  | ""          | ".)"       | false
  lettered | ""          | "a"        | false
}

table Gap     | text: Str {
  nothing     | ""
  cell        | ","
  space       | " "
  no_break    | "\u{a0}"
  several     | "\u{a0}\u{a0} "
  em          | "\u{2003}"
  ideographic | "\u{3000}"
}

// Each is followed in Unicode by the digits from 5 to 9.
table Four   | code: Int {
  plain      | 0x34
  arabic     | 0x664
  full_width | 0xff14
  circled    | 0x2463
}

data Numbering { four: Four, mark: Mark, gap: Gap, indent: Unseen, is_spaced: Bool, is_sheet: Bool }

fn Numbering.line(self, rank: Int, name: Str) -> Text {
  digit = Char.of(@four.code + rank - 4) else panic("not a digit")
  indent: Text = "{@indent.text}{if @is_spaced { " " } else { "" }}"
  text: Text = "{indent}{@mark.before}{digit}{@mark.after}{@gap.text}{name},Elm"
  if @is_sheet { text.replace(",", "\t") } else { text }
}

test "a line's number is read as its rank or refused, so it never hides a tie or joins a name" (
  is_tied: Bool,
  indent: Unseen,
  is_spaced: Bool,
  is_sheet: Bool,
) {
  for four in Four.all {
    for mark in Mark.all {
      for gap in Gap.all {
        numbering = Numbering { four, mark, gap, indent, is_spaced, is_sheet }
        text: Text = "4. Ada, Elm\n{numbering.line(if is_tied { 4 } else { 5 }, "Ben  Ito")}"
        if four is :plain and mark.is_known and gap is not :nothing and not is_tied {
          expect pairs(text) == ["Ada|Elm", "Ben  Ito|Elm"]
        } else {
          expect read_rows(text) fails BadLine { number: 2, .. }
        }
      }
    }
  }
}

test "no text makes it panic" (text: Text) {
  _ = read_rows(text) catch _ { [] }
}
