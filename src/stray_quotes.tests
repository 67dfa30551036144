// These tests read whole files, since what matters is that nobody in one is lost.
import csv
import ./roster { Problem, header, read, refusal }

// A header and four people, with a column of notes at that position.
fn rows_with_notes(note_at: Int) -> List<List<Text>> {
  var rows = csv.rows("{header}Cook,Rio,F,1\nCook,Rio,M,2\nCook,Rio,F,3\nCook,Rio,M,4", ',')
  for edit row in rows { row.insert(note_at, "note") }
  rows
}

test "wherever two stray quotes fall, everyone is read or the file is refused" {
  rows = rows_with_notes(each(0, 2, 4))
  ending = each("\n", "\r\n")
  is_ditto = each(true, false)
  width = rows[0].size
  for closing in 0..rows.size * width {
    for opening in 0..=closing {
      var cells = rows.flat_map(row => copy row)
      cells[opening] = if is_ditto { "\"" } else { "\"{cells[opening]}" }
      cells[closing] = if is_ditto { "\"" } else { "{cells[closing]}\"" }
      staff = read(cells.chunks(width).map(row => row.join(",")).join(ending)) catch _ { continue }
      expect staff.people.size == rows.size - 1
    }
  }
}

test "whichever cells of two rows are ditto marks, everyone is read or the file is refused" {
  tidy = rows_with_notes(each(0, 2, 4))
  (upper, lower) = each((0, 1), (2, 3), (1, 3))
  width = tidy[0].size
  for marked in 0..1 << (2 * width) {
    var rows = copy tidy
    for at in 0..2 * width {
      if (marked >> at) & 1 == 1 {
        rows[if at < width { upper } else { lower }][at % width] = "\""
      }
    }

    staff = read(rows.map(row => row.join(",")).join("\n")) catch _ { continue }
    expect staff.people.size == rows.size - 1
  }
}

test "any cell is refused if it has a line break and the header's commas, and not for less" {
  var rows = rows_with_notes(4)
  (row, column) = (each(0, 2), each(0..5))
  line_break = each("\n", "\r\n", "\r", "")
  commas = each(3, 4, 5)
  rows[row][column] = "\"{",".repeat(commas - 1)}{line_break},\""
  message = refusal(rows.map(cells => cells.join(",")).join("\n"))
  expect (message == Problem.joined_rows(row + 1).message()) == (line_break != "" and commas >= 4)
}

test "joined rows are refused by the line where the row begins" {
  rows = "a,b,F,1,\"x\ny\"\n\n\"a\n\",b,M,2,\"\na,b,M,3,\"\n"
  expect read("job,location,group,pay,note\n{rows}") fails :joined_rows(5)
}

test "rows are refused if four ditto marks join them, and share their commas between two cells" {
  rows = "Cook,Rio,F,1\n\",\",\",2\nNurse,\",M,3\nCook,Rio,M,4\n"
  expect read(header + rows) fails :joined_rows(3)
}

test "commas in a row's other cells don't count against a note of several lines" {
  row = each("a,b,\"x, y, z\nv, w\",F,\"1,250,000\"", "\",a,,,\",b,\",x\ny,\",F,1")
  expect refusal("job,location,note,group,pay\n{row}\na,b,,M,2") == "accepted"
}
