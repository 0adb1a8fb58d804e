// Reading an amount as a buyer types it.
import calls
import locale
import unicode
import ../../share/money { Amount }

pub fn read(typed: Str) -> Amount? { read_with(typed, locale.decimal_mark()) }

// Reads a form's field, or refuses the form there.
pub fn require_in(field: Str, typed: Str) -> Amount {
  read(typed) else fail calls.invalid("Enter whole dollars, from 1 to 100,000,000.", field: field)
}

// Anyone may write "$2,500" or "2500.00". Someone whose decimal mark is a comma may also write
// "2.500" or "2 500".
fn read_with(typed: Str, decimal_mark: Str) -> Amount? {
  plain = unicode.nfkc(typed)
  number = (plain.trim().strip_prefix("$") else plain).trim()
  var whole = Text(number.strip_suffix(".00") else number.strip_suffix(".0") else number)
  if decimal_mark == "," { whole = whole.replace(".", ",").replace(" ", ",") }

  // "25,00" may be $25 or $2,500.
  if whole.cut_last(',').1 is some(last) and last.char_count() != 3 { return none }
  var digits = ""
  for char in whole.replace(",", "").chars { digits.add("{try unicode.digit_value(char)}") }
  Amount.of(try digits.to_int())
}

test "whole dollars are read however they're written" {
  typed = each("2500", "$2,500", "2500.00", " $ 2,500.00 ", "2500.0", "２５００")
  expect read_with(typed, each(".", ",")) == 2_500
}

test "anything else isn't read" {
  typed = each("", "$", ".00", "0", "-5", "2500.50", "25,00", "2.5", "1e4", "100,000,001", "$$5")
  expect read_with(typed, each(".", ",")) is none
}

expect read_with("$100,000,000.00", ".") == 100_000_000
expect read_with("9".repeat(30), ".") is none
expect read_with("2.500", ".") is none and read_with("2.500", ",") == 2_500
