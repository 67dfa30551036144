// Reads the analyst's CSV file. Any row that can't be used fails the whole file, since leaving a
// person out would change the ranks of their colleagues.
import csv
import unicode
import ./fraction
import ./people { Group, Person }

// `labels` has the first group's label and then the second's, in alphabetical order.
pub data Roster { labels: [Text; 2], people: List<Person> }

pub type Column = job | location | group | pay

pub type Problem =
  | not_utf8
  | bad_csv(csv.ParseError)
  | missing_column(Column)
  | repeated_column(Column)
  | blank_cell(line: Int, column: Column)
  | bad_pay(line: Int)
  | third_label(line: Int, labels: List<Text>)
  | one_label(Text)
  | no_rows

pub fn Roster.label(self, group: Group) -> Str { @labels[Int(group)] }

// No message repeats anyone's pay.
pub fn Problem.message(self) -> Text {
  match self {
    :not_utf8 => "the file isn't UTF-8 text"
    :bad_csv(error) => "{error}"
    :missing_column(column) => "the header has no {column.name} column. It needs job, location, group and pay, separated by commas"
    :repeated_column(column) => "the header has more than one {column.name} column"
    :blank_cell(line, column) => "line {line}: {column.name} is blank"
    :bad_pay(line) => "line {line}: pay has to be a plain number such as 52000 or 18.75, with no sign, currency or commas"
    :third_label(line, labels) =>
      "line {line}: there can only be two group labels, but there are three: {labels.join(", ")}"
    :one_label(label) => "there have to be two group labels, but every row has {label}"
    :no_rows => "the file has no rows of people"
  }
}

// Keeps the first spelling of each name, so that "Nurse" and "NURSE" become the same text.
type Spellings { by_key: Map<Text, Text> = Map() }

fn Spellings.unify(edit self, name: Str) -> Text {
  @by_key.get_or_insert(unicode.name_key(name), name)
}

fn find_column(header: [Text], column: Column) -> Int {
  names = header.map(name => unicode.name_key(name))
  if names.count(name => name == column.name) > 1 { fail Problem.repeated_column(column) }
  names.find_where(name => name == column.name) else fail Problem.missing_column(column)
}

// `positions` says where each Column is in the reader's row.
fn cell(reader: csv.Reader, positions: [Int], column: Column) -> Str {
  text = unicode.trim(reader.row[positions[Int(column)]])
  if text.is_empty() { fail Problem.blank_cell(reader.line, column) }
  text
}

fn read_rows(text: Str) -> Roster {
  var reader = csv.named_reader(text, ',')
  positions = Column.all.map(column => find_column(reader.names, column))
  var jobs = Spellings {}, locations = Spellings {}, spellings = Spellings {}
  var labels = List<Text>(), people = List<Person>()
  while reader.next() {
    // A spreadsheet exports an empty row as a line of commas.
    if reader.row.all(value => value.is_blank()) { continue }

    job = jobs.unify(cell(reader, positions, :job))
    location = locations.unify(cell(reader, positions, :location))
    label = spellings.unify(cell(reader, positions, :group))
    pay = fraction.read_decimal(cell(reader, positions, :pay))
      else fail Problem.bad_pay(reader.line)
    labels.push_unique(label)
    if labels.size > 2 { fail Problem.third_label(reader.line, labels) }
    people.push(Person {
      job,
      location,
      group: if label == labels[0] { :first } else { :second },
      pay,
    })
  }

  match labels {
    [] => fail Problem.no_rows
    [only] => fail Problem.one_label(only)
    [first, second, ..] => Roster { labels: [first, second], people }
  }
}

pub fn read(contents: [u8]) -> Roster fails Problem {
  text = contents.utf8() else fail Problem.not_utf8
  if text.is_blank() { fail Problem.no_rows }
  var roster = read_rows(text) catch csv.ParseError(error) { fail Problem.bad_csv(error) }

  // The order of the rows mustn't decide which group the report is worded for.
  if unicode.name_key(roster.labels[1]) < unicode.name_key(roster.labels[0]) {
    roster.labels.reverse()
    for edit person in roster.people { person.group = person.group.other() }
  }

  roster
}
