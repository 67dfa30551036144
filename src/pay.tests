fn plain(number: Str, currency: Currency? = none) -> Pay {
  Pay { currency, amount: fraction.read_decimal(number) else panic("that's a decimal") }
}

test "commas may separate thousands" {
  expect read("1,000") == plain("1000")
  expect read("52,000.") == plain("52000")
  expect read("999,000.00") == plain("999000.00")
  expect read("1,250,000.500000000000000000001") == plain("1250000.500000000000000000001")
  expect read("1{",007".repeat(2000)}") == plain("1{"007".repeat(2000)}")
}

test "any other comma is refused" {
  expect read(each("18,75", "0,500", "01,500", "1234,567", "1,2345", "1,00,000", "1,000000"))
    is none
  expect read(each("52.000,50", "1.000,000", "1,000.000,000", ".1,000", "1,000.5,")) is none
  expect read(each(",", ",500", "500,", "1,,000", "1,.5", "1, 000", "1,0x0")) is none
}

test "plain pay is read as a plain decimal" {
  number = each("0", "007", "52000", "100.", ".5", "1.200", "18.750")
  expect read(number) == plain(number)
}

test "any amount reads back with its commas" (whole: u32, cents: u8) {
  expect read("{Int(whole).with_commas()}.{cents}") == plain("{whole}.{cents}")
}

test "pay may begin with a currency sign, and then spaces" {
  (sign, currency) =
    each(("$", Currency.dollar), ("€", Currency.euro), ("£", Currency.pound), ("¥", Currency.yen))
  (written, number) =
    each(("52,000.00", "52000.00"), ("1.200", "1.200"), (".50", ".50"), ("0", "0"))
  expect read("{sign}{each("", " ", "   ")}{written}") == plain(number, currency)
}

test "anything else is refused" {
  expect read(each("", "$", "€ ", "$.", "5$", "5 €", "$$5", "$€5", "$ $5", "1$000")) is none
  expect read(each("USD 5", "5 USD", "US$5", "$5k", "$1e5", "₹5", "¢5", "\u{ffe5}5")) is none
  expect read(each("-5", "-$5", "$-5", "$5-", "+5", "($5)", "$(5)")) is none
  expect read(each("$\t5", "$\u{a0}5", "$1 000", "$0,500", "$ ,500", "€18,75", "$1.2.3")) is none
}
