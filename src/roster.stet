// Reads the analyst's CSV file. Any row that can't be used fails the whole file, since leaving a
// person out would change the ranks of their colleagues.
import csv
import unicode
import ./currencies
import ./names { Spellings, is_same_name }
import ./pay { Pay }
import ./people { Group, Person }
import ./stray_quotes

// `labels` has the first group's label and then the second's, in alphabetical order.
pub data Roster { labels: [Text; 2], people: List<Person> }

pub type Column = job | location | group | pay

// Analysts pass refusals on, and pay can end up in any column, so no case holds text from the file.
pub type Problem =
  | not_utf8
  | bad_csv(csv.ParseError)
  | joined_rows(line: Int)
  | missing_column(Column)
  | repeated_column(Column)
  | blank_cell(line: Int, column: Column)
  | bad_pay(line: Int)
  | two_currencies(line: Int, earlier_line: Int)
  | third_label(line: Int, first_line: Int, second_line: Int)
  | one_label
  | no_rows

pub fn Roster.label(self, group: Group) -> Str { @labels[Int(group)] }

// No message gives a sample amount, which could be someone's.
pub fn Problem.message(self) -> Text {
  match self {
    :not_utf8 => "the file isn't UTF-8 text"
    :bad_csv(error) => "{error}"
    :joined_rows(line) => "line {line}: a stray quote may have joined rows, since there's a line break between quotes, with enough commas for a whole row"
    :missing_column(column) => "the header has no {column.name} column. It needs job, location, group and pay, separated by commas"
    :repeated_column(column) => "the header has more than one {column.name} column"
    :blank_cell(line, column) => "line {line}: {column.name} is blank"
    :bad_pay(line) => "line {line}: pay has to be a number. It may begin with one currency sign ($, €, £ or ¥) and spaces, and may have commas between thousands and a point before decimals"
    :two_currencies(line, earlier_line) => "line {line}: pay has a different currency sign from line {earlier_line}, in the same job and location. Nothing is converted, so they can't be ranked together"
    :third_label(line, first_line, second_line) => "line {line}: this is a third group label, after those on lines {first_line} and {second_line}"
    :one_label => "there have to be two group labels, but every row has the same one"
    :no_rows => "the file has no rows of people"
  }
}

// What one row of the file says, as it's spelled there.
data Row { line: Int, job: Text, location: Text, label: Text, pay: Pay }

// There's one person for each row, whose group is shown by the label on that row.
spec fn Roster.matches(self, rows: [Row?]) -> Bool {
  @people.size == rows.size
    and every at, person in @people { is_from(rows[at], person, @label(person.group)) }
}

// No set or group is split in two by how its name was spelled.
spec fn Roster.has_one_spelling_each(self) -> Bool {
  not is_same_name(@labels[0], @labels[1]) and every a in @people {
    every b in @people {
      is_same_name(a.job, b.job) == (a.job == b.job)
        and is_same_name(a.location, b.location) == (a.location == b.location)
    }
  }
}

spec fn is_from(found: Row?, person: Person, label: Str) -> Bool {
  found is some(row)
    and person.line == row.line
    and is_same_name(label, row.label)
    and is_same_name(person.job, row.job)
    and is_same_name(person.location, row.location)
    and person.pay == row.pay.amount
    and person.currency == row.pay.currency
}

// The rows that this call has read so far, in order. One that couldn't be read is none.
spec fn rows_read() -> [Row?] { read_row.calls.map(call => call.result) }

spec fn is_column(header: [Text], at: Int, column: Column) -> Bool {
  header.get(at) is some(name) and names.key(name) == column.name
}

fn find_column(header: [Text], column: Column) -> Int {
  claim if succeeds { is_column(header, result, column) }

  keys = header.map(name => names.key(name))
  if keys.count(name => name == column.name) > 1 { fail Problem.repeated_column(column) }
  keys.find_where(name => name == column.name) else fail Problem.missing_column(column)
}

// `positions` says where each Column is among the headings.
type Header { headings: List<Text>, positions: List<Int> }
  claim @positions.size == Column.all.size
  claim every column: Column { is_column(@headings, @positions[Int(column)], column) }

fn read_header(reader: csv.Reader) -> Header {
  claim if succeeds { result.headings == reader.row }

  Header {
    headings: reader.row,
    positions: Column.all.map(column => find_column(reader.row, column)),
  }
}

fn cell(reader: csv.Reader, header: Header, column: Column) -> Str {
  text = unicode.trim(reader.row[header.positions[Int(column)]])
  if names.is_blank(text) { fail Problem.blank_cell(reader.line, column) }
  text
}

fn read_row(reader: csv.Reader, header: Header) -> Row {
  // Otherwise a pay of 52,000 with no quotes would be read as 52.
  claim if succeeds { reader.row.size == header.headings.size }
  claim if succeeds {
    result.line == reader.line
      and result.job == unicode.trim(reader.row[header.positions[Int(Column.job)]])
      and result.location == unicode.trim(reader.row[header.positions[Int(Column.location)]])
      and result.label == unicode.trim(reader.row[header.positions[Int(Column.group)]])
      and pay.read(unicode.trim(reader.row[header.positions[Int(Column.pay)]])) == result.pay
  }

  if reader.row.size != header.headings.size {
    fail csv.ParseError { line: reader.line, kind: :wrong_cell_count }
  }

  job = cell(reader, header, :job)
  location = cell(reader, header, :location)
  label = cell(reader, header, :group)
  paid = pay.read(cell(reader, header, :pay)) else fail Problem.bad_pay(reader.line)
  Row { line: reader.line, job, location, label, pay: paid }
}

spec fn skips_only_blank_rows() -> Bool {
  after csv.Reader.next(advanced) returned has_row {
    not has_row
      or advanced.row.all(value => value.is_blank())
      or (any read_header(given) returned _ { given.line == advanced.line })
      or any read_row(given, _) returned _ {
        given.line == advanced.line and given.row == advanced.row
      }
  }
}

fn read_rows(text: Str) -> Roster {
  claim if succeeds {
    result.matches(rows_read()) and result.has_one_spelling_each()
  }

  claim if succeeds { currencies.has_no_clash(result.people) }

  claim if succeeds {
    last csv.Reader.next returned false and skips_only_blank_rows()
  }

  claim read_header.calls.size <= 1

  var reader = csv.reader(text, ','), found_header: Header? = none
  var jobs = Spellings(), locations = Spellings(), label_spellings = Spellings()
  var labels = List<Text>(), people = List<Person>()
  while reader.next() {
    invariant skips_only_blank_rows(), read_header.calls.size == Int(found_header is not none)
    invariant labels.size <= 2,
      labels.size < 2 or labels[0] != labels[1],
      people.size == rows_read().size
    invariant every at, person in people {
      Int(person.group) < labels.size
        and is_from(rows_read()[at], person, labels[Int(person.group)])
    }

    invariant every label in labels { label_spellings.keeps(label) }
    invariant every person in people { jobs.keeps(person.job) and locations.keeps(person.location) }

    // A spreadsheet exports an empty row as a line of commas.
    if reader.row.all(value => value.is_blank()) { continue }

    column_count = found_header?.headings.size else reader.row.size
    if stray_quotes.may_have_joined(reader.row, column_count) {
      fail Problem.joined_rows(reader.line)
    }

    header = found_header else {
      found_header = read_header(reader)
      continue
    }

    row = read_row(reader, header)
    job = jobs.unify(row.job)
    location = locations.unify(row.location)
    label = label_spellings.unify(row.label)
    labels.push_unique(label)
    if labels.size > 2 {
      second = people.first_where(person => person.group == :second)
        else panic("someone has the second label")
      fail Problem.third_label(row.line, people[0].line, second.line)
    }

    people.push(Person {
      line: row.line,
      job,
      location,
      group: if label == labels[0] { :first } else { :second },
      pay: row.pay.amount,
      currency: row.pay.currency,
    })
  }

  if currencies.find_clash(people) is some((earlier, later)) {
    fail Problem.two_currencies(people[later].line, people[earlier].line)
  }

  match labels {
    [] => fail Problem.no_rows
    [_] => fail Problem.one_label
    [first, second, ..] => Roster { labels: [first, second], people }
  }
}

pub fn read(contents: [u8]) -> Roster fails Problem {
  claim if succeeds {
    result.matches(rows_read()) and result.has_one_spelling_each()
  }

  claim if succeeds { currencies.has_no_clash(result.people) }

  // It reads the whole file, once, and leaves nobody out.
  claim before csv.reader(text, _) { text.bytes == contents and csv.reader never called }
  claim if succeeds {
    last csv.Reader.next returned false and skips_only_blank_rows()
  }

  text = contents.utf8() else fail Problem.not_utf8
  var roster = read_rows(text) catch csv.ParseError(error) { fail Problem.bad_csv(error) }

  // The order of the rows mustn't decide which group the report is worded for.
  if names.key(roster.labels[1]) < names.key(roster.labels[0]) {
    roster.labels.reverse()
    for edit person in roster.people { person.group = person.group.other() }
  }

  roster
}
