// Says which spellings of a job, a location, a label or a column are the same name.
import unicode

// Two spellings are one name if they have the same key. Besides case, it leaves out what an analyst
// can't see in the file: invisible characters, which spaces are between the words, and which
// apostrophe or short dash was typed.
pub fn key(name: Str) -> Text {
  var visible = ""
  for char in name.chars {
    if not is_invisible(char) { visible.push_char(plain_form(char)) }
  }

  unicode.name_key(unicode.words(visible).join(" "))
}

pub spec fn is_same_name(a: Str, b: Str) -> Bool { key(a) == key(b) }

pub fn is_blank(name: Str) -> Bool {
  name.chars.all(char => char.is_space() or is_invisible(char))
}

fn is_invisible(char: Char) -> Bool {
  if unicode.category(char) == :control { return not char.is_space() }

  // Tag characters are kept, since they're all that tells England's flag from Scotland's.
  unicode.is_default_ignorable(char) and char is not '\u{e0020}'..='\u{e007f}'
}

fn plain_form(char: Char) -> Char {
  match char {
    '‘' | '’' => '\''
    '–' => '-'  // This is the en dash.
    else => char
  }
}

// Keeps the first spelling of each name, so that "Nurse" and "NURSE" become the same text.
pub type Spellings { by_key: Map<Text, Text> }
  claim every stored_key, spelling in @by_key { key(spelling) == stored_key }

pub fn Spellings.new() -> Spellings { Spellings { by_key: Map() } }

pub spec fn Spellings.keeps(self, name: Str) -> Bool {
  @by_key.get(key(name)) is some(kept) and kept == name
}

pub fn Spellings.unify(edit self, name: Str) -> Text {
  claim is_same_name(result, name), @keeps(result)
  claim every stored_key, spelling in old @by_key { @by_key.get(stored_key) == spelling }

  @by_key.get_or_insert(key(name), name)
}
