// Reads the analyst's CSV file. Any row that can't be used fails the whole file, since leaving a
// person out would change the ranks of their colleagues.
import csv
import unicode
import ./currencies
import ./names { Spellings, is_same_name }
import ./pay { Pay }
import ./people { Group, Person }
import ./stray_quotes

// `labels` has the first group's label and then the second's.
pub type Roster { pub readonly labels: [Text; 2], pub readonly people: List<Person> }
  // The order of the rows mustn't decide which group the report is worded for.
  claim names.key(@labels[0]) < names.key(@labels[1])

pub type Column = job | location | group | pay

// Analysts pass refusals on, and pay can end up in any column, so no case holds text from the file.
pub type Problem =
  | not_utf8
  | bad_csv(csv.ParseError)
  | joined_rows(line: Int)
  | missing_column(Column)
  | repeated_column(Column)
  | blank_cell(line: Int, column: Column)
  | bad_pay(line: Int)
  | two_currencies(line: Int, earlier_line: Int)
  | third_label(line: Int, first_line: Int, second_line: Int)
  | one_label
  | no_rows

pub fn Roster.label(self, group: Group) -> Str { @labels[Int(group)] }

// No message gives a sample amount, which could be someone's.
pub fn Problem.message(self) -> Text {
  match self {
    :not_utf8 => "the file isn't UTF-8 text"
    :bad_csv(error) => "{error}"
    :joined_rows(line) => "line {line}: a stray quote may have joined rows, since there's a line break between quotes, with enough commas for a whole row"
    :missing_column(column) => "the header has no {column.name} column. It needs job, location, group and pay, separated by commas"
    :repeated_column(column) => "the header has more than one {column.name} column"
    :blank_cell(line, column) => "line {line}: {column.name} is blank"
    :bad_pay(line) => "line {line}: pay has to be a number. It may begin with one currency sign ($, €, £ or ¥) and spaces, and may have commas between thousands and a point before decimals"
    :two_currencies(line, earlier_line) => "line {line}: pay has a different currency sign from line {earlier_line}, in the same job and location. Nothing is converted, so they can't be ranked together"
    :third_label(line, first_line, second_line) => "line {line}: this is a third group label, after those on lines {first_line} and {second_line}"
    :one_label => "there have to be two group labels, but every row has the same one"
    :no_rows => "the file has no rows of people"
  }
}

// What one row of the file says, as it's spelled there.
data Row { line: Int, job: Text, location: Text, label: Text, pay: Pay }

// There's one person for each row, whose group is shown by the label on that row.
spec fn Roster.matches(self, rows: [Row?]) -> Bool {
  @people.size == rows.size
    and every at, person in @people { is_from(rows[at], person, @label(person.group)) }
}

// No set or group is split in two by how its name was spelled.
spec fn Roster.has_one_spelling_each(self) -> Bool {
  not is_same_name(@labels[0], @labels[1]) and every a in @people {
    every b in @people {
      is_same_name(a.job, b.job) == (a.job == b.job)
        and is_same_name(a.location, b.location) == (a.location == b.location)
    }
  }
}

spec fn is_from(found: Row?, person: Person, label: Str) -> Bool {
  found is some(row)
    and person.line == row.line
    and is_same_name(label, row.label)
    and is_same_name(person.job, row.job)
    and is_same_name(person.location, row.location)
    and person.pay == row.pay.amount
    and person.currency == row.pay.currency
}

// The rows that this call has read so far, in order. One that couldn't be read is none.
spec fn rows_read() -> [Row?] { read_row.calls.map(call => call.result) }

spec fn is_column(header: [Text], at: Int, column: Column) -> Bool {
  header.get(at) is some(name) and names.key(name) == column.name
}

fn find_column(header: [Text], column: Column) -> Int {
  claim if succeeds { is_column(header, result, column) }

  keys = header.map(name => names.key(name))
  if keys.count(name => name == column.name) > 1 { fail Problem.repeated_column(column) }
  keys.find_where(name => name == column.name) else fail Problem.missing_column(column)
}

// `positions` says where each Column is among the headings.
type Header { headings: List<Text>, positions: List<Int> }
  claim @positions.size == Column.all.size
  claim every column: Column { is_column(@headings, @positions[Int(column)], column) }

fn refuse_stray_quotes(reader: csv.Reader, column_count: Size) {
  if stray_quotes.may_have_joined(reader.row, column_count) {
    fail Problem.joined_rows(reader.line)
  }
}

fn read_header(reader: csv.Reader) -> Header {
  claim if succeeds { result.headings == reader.row }

  refuse_stray_quotes(reader, reader.row.size)
  Header {
    headings: reader.row,
    positions: Column.all.map(column => find_column(reader.row, column)),
  }
}

fn cell(reader: csv.Reader, header: Header, column: Column) -> Str {
  text = unicode.trim(reader.row[header.positions[Int(column)]])
  if names.is_blank(text) { fail Problem.blank_cell(reader.line, column) }
  text
}

fn read_row(reader: csv.Reader, header: Header) -> Row {
  // Otherwise a pay of 52,000 with no quotes would be read as 52.
  claim if succeeds { reader.row.size == header.headings.size }
  claim if succeeds {
    result.line == reader.line
      and result.job == unicode.trim(reader.row[header.positions[Int(Column.job)]])
      and result.location == unicode.trim(reader.row[header.positions[Int(Column.location)]])
      and result.label == unicode.trim(reader.row[header.positions[Int(Column.group)]])
      and pay.read(unicode.trim(reader.row[header.positions[Int(Column.pay)]])) == result.pay
  }

  refuse_stray_quotes(reader, header.headings.size)
  if reader.row.size != header.headings.size {
    fail Problem.bad_csv(csv.ParseError { line: reader.line, kind: :wrong_cell_count })
  }

  job = cell(reader, header, :job)
  location = cell(reader, header, :location)
  label = cell(reader, header, :group)
  paid = pay.read(cell(reader, header, :pay)) else fail Problem.bad_pay(reader.line)
  Row { line: reader.line, job, location, label, pay: paid }
}

// A group's label, as it's spelled on the line where it first appears.
type Label { spelling: Text, key: Text, line: Int }
  claim @key == names.key(@spelling)

// The people read so far. Until it's finished, the first group is the one whose label came first.
type Draft {
  jobs: Spellings = Spellings(),
  locations: Spellings = Spellings(),
  labels: List<Label> = [],
  people: List<Person> = [],
}
  claim @labels.size <= 2, @labels.size < 2 or @labels[0].key != @labels[1].key
  claim every person in @people {
    Int(person.group) < @labels.size
      and @jobs.keeps(person.job)
      and @locations.keeps(person.location)
  }

spec fn Draft.matches(self, rows: [Row?]) -> Bool {
  @people.size == rows.size and every at, person in @people {
    is_from(rows[at], person, @labels[Int(person.group)].spelling)
  }
}

// Returns the group that has the row's label, and notes the label if it's new.
fn Draft.assign_group(edit self, row: Row) -> Group {
  key = names.key(row.label)
  if @labels.find_where(label => label.key == key) is some(at) { return Group.all[at] }
  if @labels is [first, second] { fail Problem.third_label(row.line, first.line, second.line) }
  @labels.push(Label { spelling: row.label, key, line: row.line })
  Group.all[@labels.size - 1]
}

fn Draft.add(edit self, row: Row) {
  claim if succeeds {
    every rows: List<Row?> {
      if (old self).matches(rows) { @matches(rows + [some(row)]) }
    }
  }

  group = @assign_group(row)
  job = @jobs.unify(row.job)
  location = @locations.unify(row.location)
  @people.push(Person {
    line: row.line,
    job,
    location,
    group,
    pay: row.pay.amount,
    currency: row.pay.currency,
  })
}

fn Draft.finish(take self) -> Roster {
  claim if succeeds { result.has_one_spelling_each() }
  claim if succeeds {
    every rows: List<Row?> {
      if (old self).matches(rows) { result.matches(rows) }
    }
  }

  if @people.is_empty() { fail Problem.no_rows }
  var people = take @people
  [earlier, later] = @labels else fail Problem.one_label
  if earlier.key < later.key {
    return Roster { labels: [earlier.spelling, later.spelling], people }
  }

  for edit person in people { person.group = person.group.other() }
  Roster { labels: [later.spelling, earlier.spelling], people }
}

// Moves to the next row that isn't blank, or returns false if there's none. A spreadsheet exports
// an empty row as a line of commas.
fn next_row(edit reader: csv.Reader) -> Bool {
  loop {
    has_row = reader.next() catch error { fail Problem.bad_csv(error) }
    if not has_row { return false }
    if not reader.row.all(value => value.is_blank()) { return true }
  }
}

spec fn skips_only_blank_rows() -> Bool {
  after csv.Reader.next(advanced) returned has_row {
    not has_row
      or advanced.row.all(value => value.is_blank())
      or (any read_header(given) returned _ { given.line == advanced.line })
      or any read_row(given, _) returned _ {
        given.line == advanced.line and given.row == advanced.row
      }
  }
}

pub fn read(contents: [u8]) -> Roster fails Problem {
  claim if succeeds {
    result.matches(rows_read()) and result.has_one_spelling_each()
  }

  claim if succeeds { currencies.has_no_clash(result.people) }

  // It reads the whole file, once, and leaves nobody out.
  claim before csv.reader(text, _) { text.bytes == contents and csv.reader never called }
  claim if succeeds {
    last csv.Reader.next returned false and skips_only_blank_rows()
  }

  claim read_header.calls.size <= 1

  text = contents.utf8() else fail Problem.not_utf8
  var reader = csv.reader(text, ',')
  if not next_row(edit reader) { fail Problem.no_rows }
  header = read_header(reader)

  var draft = Draft {}
  while next_row(edit reader) {
    invariant skips_only_blank_rows(), draft.matches(rows_read())

    draft.add(read_row(reader, header))
  }

  roster = draft.finish()
  if currencies.find_clash(roster.people) is some((earlier, later)) {
    fail Problem.two_currencies(roster.people[later].line, roster.people[earlier].line)
  }

  roster
}
