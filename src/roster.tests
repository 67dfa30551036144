import ./samples { person }

pub const header = "job,location,group,pay\n"

pub fn refusal(contents: [u8]) -> Text {
  _ = read(contents) catch problem { return problem.message() }
  "accepted"
}

test "columns are found by name, and others are ignored" {
  roster =
    read("\u{feff}Pay,id, Group ,LOCATION,job\r\n10.50,1,F,Oslo,\"Nurse, night\"\r\n9,2,M,Rio,Cook")
  expect roster.people == [
    person("Nurse, night", "Oslo", :first, "10.50"),
    person("Cook", "Rio", :second, "9", line: 3),
  ]
}

test "pay with commas is read from a quoted cell" {
  expect read("{header}Cook,Rio,F,\"52,000.50\"\nCook,Rio,M,9").people
    == [person("Cook", "Rio", :first, "52000.50"), person("Cook", "Rio", :second, "9", line: 3)]
}

test "labels are in alphabetical order, whichever comes first" {
  roster = read("{header}Cook,Rio,Men,9\nCook,Rio,female,8\n")
  expect roster.label(:first) == "female" and roster.label(:second) == "Men"
  expect roster.people
    == [person("Cook", "Rio", :second, "9"), person("Cook", "Rio", :first, "8", line: 3)]
}

// By their bytes, "M" is before "f" and "m" is after "F".
test "everyone keeps the label on their row, in whatever order and spelling the labels come" {
  spellings: List<Text> = ["f", " F", "m ", "M"]
  written = [each(0..4), each(0..4), each(0..4), each(0..4)].map(at => spellings[at])
  contents = header + List.filled_by(4, at => "Cook,Rio,{written[at]},{at}\n").join("")
  expected = written.map(label => label.trim().lower_ascii())
  if expected.all(label => label == expected[0]) {
    expect read(contents) fails :one_label
    return
  }

  roster = read(contents)
  expect roster.people.map(each => roster.label(each.group).lower_ascii()) == expected
  expect roster.label(:first).lower_ascii() == "f"
}

test "only rows with nothing in them are skipped" {
  expect read("{header}a,b,F,1\n\n,,,\na,b,M,0\n").people.size == 2
  expect refusal("id,{header}7,,,,\n") == "line 2: job is blank"
}

test "ignored columns may share a name" {
  expect refusal("note,note,{header}x,y,a,b,F,1\nx,y,a,b,M,2") == "accepted"
}

test "a blank row is skipped, wherever it is and however many cells it has" {
  rows = "a,b,F,1\na,b,M,2\n"
  expect refusal(each("{header}{rows}  \n", "{header},,\n{rows}", ",,,\n{header}{rows}"))
    == "accepted"
}

type Clutter =
  | column(position: u8, is_named: Bool)
  | blank_row(position: u8, commas: u8, has_spaces: Bool)

test "other columns and blank rows never change what's read" (clutter: List<Clutter>) {
  plain = "{header}Cook,Rio,F,1\nNurse,Oslo,M,2"
  var rows = csv.rows(plain, ',')
  for item in clutter {
    :column(position, is_named) = item else continue
    for edit row in rows {
      row.insert(Int(position) % (row.size + 1), if is_named { "note" } else { "" })
    }
  }

  var lines = rows.map(row => row.join(","))
  for item in clutter {
    :blank_row(position, commas, has_spaces) = item else continue
    blank = if has_spaces { " " } else { "" }
    lines.insert(Int(position) % (lines.size + 1), blank + ",{blank}".repeat(commas % 8))
  }

  var expected = read(plain)
  for edit each in expected.people {
    each.line = 1 + (lines.find_where(line => line.contains(each.job)) else panic("it has a row"))
  }

  expect read(lines.join("\n")) == expected
}

test "a row that can't be used is refused by its line" {
  start = "{header}a,b,F,1\na,b,M,2\n"
  expect refusal("{start}a, ,F,3") == "line 4: location is blank"
  expect refusal("{start}a,b,,3") == "line 4: group is blank"
  expect refusal("{start}a,b,F,") == "line 4: pay is blank"
  expect read("{start}a,b,F,{each("-3", "\"52,00\"", "n/a")}") fails :bad_pay(4)
  expect refusal("{start}a,b,X,3")
    == "line 4: this is a third group label, after those on lines 2 and 3"
  expect read("{start}{each("a,b,F,52,000", "a,b,F", "a,\"b,F,1")}") fails :bad_csv(csv.ParseError {
    line: 4,
    ..,
  })
}

test "a third label is refused by the line where each label first appears" {
  rows = "\na,b,M,1\na,b,m,2\n,,,\na,b,F,3\na,b,M,4\na,b,F,5\na,b,X,6\na,b,X,7\n"
  expect read(header + rows) fails :third_label(9, 3, 6)
}

test "two currencies in one set are refused by their lines, however its names are spelled" {
  rows = "Cook,Rio,F,7\nCook,Rio,F,$5\n\nCook,Oslo,M,€5\nCOOK, rio,M,€5\n"
  expect read(header + rows) fails :two_currencies(6, 3)
}

test "the message about bad pay has no digit but its line's" {
  bad = each("-52000", "USD 18.75", "\"€18,75\"", "$52,000", "$\"52\"", "\"$52\"000")
  message = refusal("{header}a,b,F,1\na,b,M,{bad}")
  expect message.bytes.filter(byte => byte.is_digit()) == "3".bytes
}

type RowAt = Int where 0 <= it < 4
type ColumnAt = Int where 0 <= it < 5

type Mishap =
  | lose_cell(RowAt, ColumnAt)
  | clear_row(RowAt)
  | stray_quote(RowAt, ColumnAt)
  | lose_quotes(RowAt)
  | swap_headings(ColumnAt, ColumnAt)
  | fill_column(ColumnAt, from: ColumnAt)

fn Mishap.befall(self, edit rows: List<List<Text>>) {
  match self {
    :lose_cell(row, column) => {
      _ = rows[row].remove(column)
      rows[row].push("")
    }
    :clear_row(row) => for edit value in rows[row] { value.clear() }
    :stray_quote(row, column) => rows[row][column] = "\""
    :lose_quotes(row) => for edit value in rows[row] { value = value.replace("\"", "") }
    :swap_headings(one, other) => rows[0].swap(one, other)
    :fill_column(column, from) => {
      value = rows[1][from]
      for edit row in rows[1..] { row[column] = value }
    }
  }
}

// People's cells are made of characters that no message or line number has.
test "no refusal repeats any part of a person's row" (mishaps: List<Mishap>) {
  var rows: List<List<Text>> = [
    ["job", "location", "group", "pay", "bonus"],
    ["Z", "Zz", "7", "\"$77,888.99\"", "789"],
    ["Z", "Zz", "8", "88999", "897"],
    ["Z", "Zz", "7", "€99777", "978"],
  ]
  for mishap in mishaps {
    mishap.befall(edit rows)
    message = refusal(rows.map(row => row.join(",")).join("\n"))
    expect not message.chars.any(char => char is '7'..='9' | 'Z' | 'z')
  }
}

test "a file that can't be used is refused" {
  expect read(each("", " ", ",,,", header)) fails :no_rows
  expect read([0xff, 0xfe]) fails :not_utf8
  expect read("job,location,group\n") fails :missing_column(:pay)
  expect read("job;location;group;pay\n") fails :missing_column(:job)
  expect refusal("job,location,group,pay,{each("pay", "Pay")}\n")
    == "the header has more than one pay column"
  expect refusal("{header}a,b,F,1\n")
    == "there have to be two group labels, but every row has the same one"
}

test "a damaged file is read or refused, and never panics" (position: u8, new_byte: u8?) {
  var contents = copy "{header}\"a\",b,F,1.5\r\na,b,M,2\n".bytes
  at = Int(position) % contents.size
  if new_byte is some(byte) { contents[at] = byte } else { contents.truncate(at) }
  expect not refusal(contents).is_empty()
}
