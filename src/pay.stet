// Reads a cell of pay, which may be formatted as a spreadsheet shows it.
import ./fraction { Fraction }

// Reads a decimal that may have commas between thousands, such as 1,250,000.5.
pub fn read(number: Str) -> Fraction? {
  if number.has(',') and not has_commas_between_thousands(number) { return none }
  fraction.read_decimal(number.replace(",", ""))
}

// Any other comma may be a decimal comma, as in 18,75 or 0,500, so dropping it could change the
// pay.
fn has_commas_between_thousands(number: Str) -> Bool {
  (whole, decimals) = number.cut('.')
  if (decimals else "").has(',') { return false }

  // Counting back from the point, the commas are in every fourth place.
  for at, byte in whole.bytes {
    if (byte == ',') != ((whole.size - at) % 4 == 0) { return false }
  }

  whole.get(0) is some('1'..='9')
}
