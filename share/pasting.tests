fn pairs(text: Str) -> List<Text> { read_rows(text).map(it => "{it.name}|{it.school}") }

expect pairs("") == []
expect pairs("Ada Li, Lakeside\r\n\r\n Ben ,Oak Ridge,,\n") == ["Ada Li|Lakeside", "Ben|Oak Ridge"]
expect pairs(`"Li, Ada",Lakeside`) == ["Li, Ada|Lakeside"]

// A spreadsheet's cells may have commas, and its ranks may have gaps.
expect pairs("Rank\tName\tSchool\n1\tLi, Ada\tLakeside\n3.\tBen\tOak Ridge\t")
  == ["Li, Ada|Lakeside", "Ben|Oak Ridge"]

expect pairs("\"Ada \"\"Al\"\" Li\"\tLakeside") == [`Ada "Al" Li|Lakeside`]

test "a line that can't be read is named, counting blank ones" {
  bad = each("Ben", "Ben,", ",Lakeside", "Li, Ben, Lakeside", "Ben, Lakeside, 97", `"Ben, Lakeside`)
  expect read_rows("Ada, Lakeside\n\n{bad}") fails BadLine { number: 3, .. }
}

test "a tie or an unsorted list is refused" {
  expect read_rows("2, Ada, Lakeside\n{each(1, 2)}, Ben, Lakeside") fails BadLine { number: 2, .. }
}

test "a ranked line with no school isn't read as a student who is called by their rank" {
  expect read_rows("1\tAda\tLakeside\n2\tBen Ito\t") fails BadLine { number: 2, .. }
}

test "a numbered list's ranks aren't part of its names, and its ties are refused" {
  expect pairs("1. Ada Li, Lakeside\n2. Ben, Oak Ridge") == ["Ada Li|Lakeside", "Ben|Oak Ridge"]
  expect read_rows("1. Ada, Lakeside\n1. Ben, Lakeside") fails BadLine { number: 2, .. }
}

test "no text makes it panic" (text: Text) {
  _ = read_rows(text) catch _ { [] }
}
