// Reads the number of a wreck, as a player types it.
import unicode
import ./seabed { SiteNumber }

// A comma counts only between the thousands and the hundreds, so "2,5" isn't taken for 25.
pub fn read(typed: Str) -> SiteNumber? {
  digits = match unicode.trim(typed).cut(',') {
    (plain, none) => Text(plain)
    (thousands, some(rest)) if not thousands.is_empty() and rest.size == 3 => thousands + rest
    else => return none
  }

  SiteNumber.of(try digits.parse_digits(10))
}

test "every wreck's number is read, with or without its comma and spaces around it" {
  space = each("", "  ", "\t", "\u{a0}")
  for number in 1..=9999 {
    expect read("{space}{number}{space}") == number
    expect read("{space}{number.with_commas()}{space}") == number
  }
}

expect read("007") == 7
expect read(each("", " ", "0", "10000", "10,000", "99999999999999999999999")) is none
expect read(each("-3", "+3", "2.5", "1.000", "1e3", "0x10", "five", "1 2")) is none
expect read(each(",", "2,5", "12,34", ",500", "500,", "1,,23", "1,2,3", "1, 234")) is none
