// Reads the meters that one garment takes. The browser's language has no say in it.
import unicode
import ./roll { Length, Meters }

pub table Misread | message: Str {
  two_marks       | "Meters each can have only one point or comma, as its decimal mark."
  not_a_number    | "Meters each has to be a number, such as 1.25."
  out_of_range    | "Meters each has to be from 0.01 to 100000."
}

// A point or a comma is always the decimal mark. It rounds up, so that no order is short.
pub fn read(typed: Str) -> Length {
  text = respelled(unicode.trim(typed))
  if text.bytes.count(c => c == '.') > 1 { fail Misread.two_marks }
  (whole, after_mark) = (text.strip_prefix("+") else text).cut('.')
  decimals = after_mark else ""
  digits = "{whole.strip_prefix("-") else whole}{decimals}"
  if digits.is_empty() or not digits.bytes.all(c => c.is_digit()) { fail Misread.not_a_number }
  if whole.starts_with("-") { fail Misread.out_of_range }

  cut_off = Meters.read("0{whole}.{decimals.first_bytes(2)}") else fail Misread.out_of_range
  has_more = decimals.size > 2 and decimals.bytes[2..].any(c => c != '0')
  meters = cut_off.checked_add(if has_more { 0.01 } else { 0 }) else fail Misread.out_of_range
  Length.of(meters) else fail Misread.out_of_range
}

// Some keyboards have digits and marks of their own.
fn respelled(typed: Str) -> Text {
  var text = ""
  for c in typed.chars {
    if unicode.digit_value(c) is some(digit) {
      text.add("{digit}")
    } else {
      text.push_char(if c is ',' | '，' | '．' | '٫' { '.' } else { c })
    }
  }

  text
}
