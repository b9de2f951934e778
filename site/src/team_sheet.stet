// The students who have accepted, as a spreadsheet for the regional organizers.
import browser
import csv
import ../../src/standings { Board }

pub fn download(board: Board) {
  var sheet = csv.Writer.for_people(',', [:general, :words, :words])
  sheet.write_row(["Rank", "Name", "School"])
  for student in board.students {
    if student.standing.status is :accepted {
      sheet.write_row(["{student.rank}", student.standing.name else "", student.school])
    }
  }

  // Without the byte-order mark, a spreadsheet may read the names as Windows text.
  Files.download(File(["\u{feff}{sheet.take_text()}"], "{board.details.title}.csv"))
}
