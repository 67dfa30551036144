// Says which spellings of a job, a location, a label or a column are the same name.
import unicode

// Two spellings are one name if they have the same key. Besides case, it leaves out what an analyst
// can't see in the file: invisible characters, which spaces are between the words, and which
// apostrophe or short dash was typed.
pub fn key(name: Str) -> Text {
  var visible = ""
  for char in name.chars {
    if not is_invisible(char) { visible.push_char(plain_form(char)) }
  }

  unicode.name_key(unicode.words(visible).join(" "))
}

pub fn is_blank(name: Str) -> Bool {
  name.chars.all(char => char.is_space() or is_invisible(char))
}

fn is_invisible(char: Char) -> Bool {
  if unicode.category(char) == :control { return not char.is_space() }

  // Tag characters are kept, since they're all that tells England's flag from Scotland's.
  unicode.is_default_ignorable(char) and char is not '\u{e0020}'..='\u{e007f}'
}

fn plain_form(char: Char) -> Char {
  match char {
    '‘' | '’' => '\''
    '–' => '-'  // This is the en dash.
    else => char
  }
}
