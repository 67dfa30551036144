// Finds a row that may really be several, joined by lone quotes such as ditto marks. Reading it
// would silently lose people. README.md says what gets past these checks.

pub fn may_have_joined(row: [Text], column_count: Size) -> Bool {
  row.any(value => may_hold_rows(value, column_count)) or has_chained_dittos(row, column_count)
}

// Two stray quotes in one column are valid CSV. They make one cell of all that's between them,
// which is a line break and at least a row's worth of commas.
fn may_hold_rows(value: Str, column_count: Size) -> Bool {
  (value.has('\n') or value.has('\r')) and value.count(",") >= column_count - 1
}

// Two ditto marks on one line make a cell that begins and ends with a comma. If others then join
// that line to the next, their cell is short of those commas, though each line still has a whole
// row's.
fn has_chained_dittos(row: [Text], column_count: Size) -> Bool {
  row.any(value => value.starts_with(",") and value.ends_with(",") and not value.has('\n'))
    and row.join(",").lines().count(line => line.count(",") >= column_count - 1) >= 2
}
