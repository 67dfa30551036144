import ./samples { team }

test "tied people share the mean of their ranks" {
  people = team("10 20.0", "20 30")  // The ranks are 1, 2.5, 2.5 and 4.
  expect scores(people) == [-3, 0, 0, 3]
}

test "the gap is negative when the first group is paid less" {
  expect gap(team("1 2", "3 4 5")) == -6
  expect gap(team("3 4 5", "1 2")) == 6
  expect gap(team("1 2", "2 3")) == -3
}

test "only the order of pay matters" {
  expect gap(team("1 1000000", "2 3")) == 0
  expect gap(team("7 7", "7")) == 0
}

// There are few amounts, each with two spellings, so that ties are common.
type Tenths = Int where 0 <= it <= 12
data Row { is_first: Bool, tenths: Tenths, is_padded: Bool }
type Rows = List<Row> where it.size <= 60

test "the scores and the gap are what comparing every pair gives" (rows: Rows) {
  people = rows.map(row => {
    pay = "{row.tenths / 10}.{row.tenths % 10}{if row.is_padded { "0" } else { "" }}"
    samples.person("Nurse", "Oslo", if row.is_first { :first } else { :second }, pay)
  })

  expect scores(people) == rows.map(a => rows.sum(b => (a.tenths - b.tenths).sign()))

  (firsts, seconds) = (rows.filter(row => row.is_first), rows.filter(row => not row.is_first))
  expect gap(people) == firsts.sum(a => seconds.sum(b => (a.tenths - b.tenths).sign()))
}
