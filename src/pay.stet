// Reads a cell of pay, which may be formatted as a spreadsheet shows it.
part proofs/pay

import big
import ./fraction { Fraction }

pub table Currency | sign: Str {
  dollar           | "$"
  euro             | "€"
  pound            | "£"
  yen              | "¥"
}

// The currency is none if the cell has no sign.
pub data Pay { currency: Currency?, amount: Fraction }

// It's all the digits in the text as one number, over a ten for each digit after the point.
spec fn is_written(amount: Fraction, text: [u8]) -> Bool {
  amount.numerator.value() == value_of_digits(digits_in(text), 10)
    and amount.denominator.value() == big.power(10, digits_in(text.cut('.').1 else []).size)
}

spec fn digits_in(text: [u8]) -> [u8] { text.filter(byte => '0' <= byte <= '9') }

spec fn are_digits(text: [u8]) -> Bool {
  every byte in text { '0' <= byte <= '9' }
}

// The first group has one to three digits and doesn't begin with 0, and each later one has three.
spec fn is_grouped(whole: [u8]) -> Bool {
  if whole.size <= 3 {
    return whole.size > 0 and whole[0] != '0' and are_digits(whole)
  }

  comma = whole.size - 4
  is_grouped(whole[..comma]) and whole[comma] == ',' and are_digits(whole[comma + 1..])
}

spec fn is_amount(number: [u8]) -> Bool {
  whole = number.cut('.').0
  decimals = number.cut('.').1 else []
  (are_digits(whole) or is_grouped(whole))
    and are_digits(decimals)
    and whole.size + decimals.size > 0
}

spec fn is_amount_in(currency: Currency, text: [u8]) -> Bool {
  text.starts_with(currency.sign) and is_amount(text[currency.sign.size..].trim_start_chars(" "))
}

// Reads pay such as 52000, $52,000.00 or £ 18.75.
pub fn read(text: Str) -> Pay? {
  claim (result is not none)
    == (is_amount(text) or Currency.all.any(currency => is_amount_in(currency, text)))
  claim if result is some(pay) { is_written(pay.amount, text) }
  claim if result is some(pay) {
    every currency: Currency {
      (pay.currency == currency) == text.starts_with(currency.sign)
    }
  }

  // A plain decimal means what it does anywhere else.
  claim if fraction.read_decimal(text) is some(amount) { result == Pay { currency: none, amount } }

  proof amount_has_no_sign(text)
  for currency in Currency.all {
    if text.strip_prefix(currency.sign) is some(rest) {
      number = rest.trim_start_chars(" ")
      proof prefix_changes_nothing(text, text.size - number.size)
      return Pay { currency, amount: try read_amount(number) }
    }
  }

  Pay { currency: none, amount: try read_amount(text) }
}

// Reads a decimal that may have commas between thousands, such as 1,250,000.5.
fn read_amount(number: Str) -> Fraction? {
  claim (result is not none) == is_amount(number)
  claim if result is some(amount) { is_written(amount, number) }

  spec whole = number.bytes.cut('.').0
  spec decimals = number.bytes.cut('.').1 else []
  proof groups_by_position(whole)
  proof replacing_drops_commas(number)
  proof point_stays_put(number)
  proof digits_are_left(whole)
  proof digits_are_left(decimals)
  if number.has(',') and not has_commas_between_thousands(number) { return none }
  fraction.read_decimal(number.replace(",", ""))
}

// Any other comma may mark decimals, as in 18,75 or 0,500, so dropping it could change the pay.
fn has_commas_between_thousands(number: Str) -> Bool {
  (whole, decimals) = number.cut('.')
  if (decimals else "").has(',') { return false }

  // Counting back from the point, the commas are in every fourth place.
  for at, byte in whole.bytes {
    if (byte == ',') != ((whole.size - at) % 4 == 0) { return false }
  }

  whole.get(0) is some('1'..='9')
}
