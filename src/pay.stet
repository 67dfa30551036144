// Reads a cell of pay, which may be formatted as a spreadsheet shows it.
import ./fraction { Fraction }

pub table Currency | sign: Str {
  dollar           | "$"
  euro             | "€"
  pound            | "£"
  yen              | "¥"
}

// The currency is none if the cell has no sign.
pub data Pay { currency: Currency?, amount: Fraction }

// Reads pay such as 52000, $52,000.00 or £ 18.75.
pub fn read(text: Str) -> Pay? {
  for currency in Currency.all {
    if text.strip_prefix(currency.sign) is some(rest) {
      return Pay { currency, amount: try read_amount(rest.trim_start_chars(" ")) }
    }
  }

  Pay { currency: none, amount: try read_amount(text) }
}

// Reads a decimal that may have commas between thousands, such as 1,250,000.5.
fn read_amount(number: Str) -> Fraction? {
  if number.has(',') and not has_commas_between_thousands(number) { return none }
  fraction.read_decimal(number.replace(",", ""))
}

// Any other comma may be a decimal comma, as in 18,75 or 0,500, so dropping it could change the
// pay.
fn has_commas_between_thousands(number: Str) -> Bool {
  (whole, decimals) = number.cut('.')
  if (decimals else "").has(',') { return false }

  // Counting back from the point, the commas are in every fourth place.
  for at, byte in whole.bytes {
    if (byte == ',') != ((whole.size - at) % 4 == 0) { return false }
  }

  whole.get(0) is some('1'..='9')
}
