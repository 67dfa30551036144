// Most of these tests read a file, so that they cover each place where a name is compared.
import ./roster { Column, header, read, refusal }
import ./samples { person }

test "a name is blank just if nothing of it is compared" (name: Text) {
  expect is_blank(name) == key(name).is_empty()
}

test "case, outer spaces and how an accent was typed don't make a new name" {
  staff = read("{header}Cook,Li\u{e8}ge,F,1\n COOK ,lie\u{300}ge,f, 2 \ncook,Liege,M,3\n")
  expect staff.people == [
    person("Cook", "Li\u{e8}ge", :first, "1"),
    person("Cook", "Li\u{e8}ge", :first, "2", line: 3),
    person("Cook", "Liege", :second, "3", line: 4),
  ]
}

test "a character that can't be seen isn't a second label" {
  expect read("{header}a,b,F,1\na,b,F\u{200e},2") fails :one_label
  expect refusal("{header}a,b,F,1\na,b,\u{200b},2") == "line 3: group is blank"
}

// Each of these looks like nothing, or like a gap between two words.
const unseen: List<Text> = [
  "",
  "\u{ad}",
  "\u{61c}",
  "\u{200b}",
  "\u{200c}",
  "\u{200d}",
  "\u{200e}",
  "\u{200f}",
  "\u{202a}",
  "\u{2060}",
  "\u{fe0f}",
  "\u{feff}",
]

const spaces: List<Text> = [" ", "  ", "\t", "\u{a0}", "\u{202f}", "\u{3000}"]

data Disguise { space: u8, mark: u8, position: u8 }

fn Disguise.of(self, name: Str) -> Text {
  at = Int(@position) % (name.size + 1)
  marked = "{name[..at]}{unseen[Int(@mark) % unseen.size]}{name[at..]}"
  marked.replace(" ", spaces[Int(@space) % spaces.size])
}

test "a file is read as it looks" (
  column: Disguise,
  job: Disguise,
  location: Disguise,
  label: Disguise,
) {
  others = "Head cook,New York,Group A,1\nHead cook,New York,Group B,2\n"
  columns = Column.all.map(each => column.of(each.name)).join(",")
  row = "{job.of("Head cook ")},{location.of(" New York")},{label.of("Group A")},3"
  expect read("{columns}\n{others}{row}") == read("{header}{others}Head cook,New York,Group A,3")
  expect read("{header}{others}{job.of(" ")},New York,Group A,3") fails :blank_cell(4, :job)
}

// What an analyst sees of a character. This covers Latin-1, which has all the control characters,
// and the dashes and quotes of General Punctuation.
fn appearance(char: Char) -> Text {
  match char {
    '\t'..='\r' | '\u{85}' | '\u{a0}' => " "
    '\u{0}'..='\u{1f}' | '\u{7f}'..='\u{9f}' | '\u{ad}' => ""
    '\u{2018}' | '\u{2019}' => "'"
    '\u{2013}' => "-"
    else => "{char}"
  }
}

fn quoted(value: Str) -> Text { "\"{value.replace("\"", "\"\"")}\"" }

test "a character makes another job, location, label or column just if it looks different" {
  code = if each(true, false) { each(0..0x100) } else { each(0x2010..0x2028) }
  char = Char.of(u32(code)) else panic("that's a character")
  odd = quoted("x{char}y")
  for plain in ["", " ", "'", "-"] {
    name = "x{plain}y"
    is_same = appearance(char) == plain
    [one, other] = read("{header}{odd},{odd},F,1\n{name},{name},M,2").people else panic("two rows")
    expect one.job == "x{char}y" and one.location == "x{char}y"
    expect (other.job == one.job) == is_same and (other.location == one.location) == is_same
    expect (refusal("{header}a,b,{odd},1\na,b,{name},2\na,b,M,3") == "accepted") == is_same
  }

  expect (refusal("{quoted("jo{char}b")},location,group,pay\na,b,F,1\na,b,M,2") == "accepted")
    == (appearance(char) == "")
  expect (refusal("{header}{quoted("{char}")},b,F,1\na,b,M,2") == "line 2: job is blank")
    == appearance(char).is_blank()
}

test "names that look different stay apart" {
  england = "\u{1f3f4}\u{e0067}\u{e0062}\u{e0065}\u{e006e}\u{e0067}\u{e007f}"
  scotland = "\u{1f3f4}\u{e0067}\u{e0062}\u{e0073}\u{e0063}\u{e0074}\u{e007f}"
  (one, other) = each(("Site 1 1", "Site 11"), ("A-1", "A1"), (england, scotland))
  staff = read("{header}Cook,{one},F,1\nCook,{other},M,2")
  expect staff.people[0].location == one and staff.people[1].location == other
}
