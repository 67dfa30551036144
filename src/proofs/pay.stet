// Why dropping a sign, spaces and well-placed commas leaves the number that was written.
part of pay

spec fn without_commas(text: [u8]) -> [u8] { text.filter(byte => byte != ',') }

spec fn are_digits_or_commas(text: [u8]) -> Bool {
  every byte in text { '0' <= byte <= '9' or byte == ',' }
}

spec fn has_comma_every_fourth(whole: [u8]) -> Bool {
  every at, byte in whole { (byte == ',') == ((whole.size - at) % 4 == 0) }
}

proof fn groups_by_position(whole: [u8]) {
  decreases whole.size
  claim is_grouped(whole)
    == (whole.size > 0
      and '1' <= whole[0] <= '9'
      and are_digits_or_commas(whole)
      and has_comma_every_fourth(whole))

  if whole.size > 3 {
    comma = whole.size - 4
    groups_by_position(whole[..comma])
  }
}

proof fn replacing_drops_commas(text: [u8]) {
  decreases text.size
  claim text.replace(",", "") == without_commas(text)

  if text.find_bytes(",") is some(at) {
    replacing_drops_commas(text[at + 1..])
    filter_all(text[..at], byte => byte != ',')
  }
}

// Each side of the point keeps its own digits.
proof fn point_stays_put(text: [u8]) {
  whole = text.cut('.').0
  decimals = text.cut('.').1 else []
  claim without_commas(text).cut('.').0 == without_commas(whole)
  claim (without_commas(text).cut('.').1 else []) == without_commas(decimals)
  claim digits_in(text) == digits_in(whole) + digits_in(decimals)

  if text.has('.') { prove text == whole + ['.'] + decimals }
}

proof fn digits_are_left(text: [u8]) {
  claim are_digits(without_commas(text)) == are_digits_or_commas(text)
  claim if are_digits_or_commas(text) { without_commas(text) == digits_in(text) }
  claim if not text.has(',') { without_commas(text) == text }
}

proof fn prefix_changes_nothing(text: [u8], size: Int) {
  require 0 <= size <= text.size,
    every byte in text[..size] { byte != '.' and not '0' <= byte <= '9' }
  claim digits_in(text) == digits_in(text[size..])
  claim text.cut('.').1 == text[size..].cut('.').1
}

proof fn amount_has_no_sign(text: [u8]) {
  claim if is_amount(text) { text.size > 0 and (text[0] == '.' or '0' <= text[0] <= '9') }

  groups_by_position(text.cut('.').0)
}
