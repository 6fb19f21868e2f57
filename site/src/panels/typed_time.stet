// Reads a travel time as it was typed. A field that reads its own number can only say of other text
// that it isn't valid.
import unicode
import ../rules/corridors { Seconds, TravelTime }

pub table Mistake | message: Str {
  out_of_range    | corridors.travel_time_hint
  unreadable      | "Enter a time from 0.1 to 600 seconds, with up to two decimals."
}

// It takes the digits of any script, and a point, a comma or an Arabic decimal mark.
pub fn read(typed: Str) -> TravelTime {
  var plain = ""
  for letter in unicode.trim(typed).chars {
    if unicode.digit_value(letter) is some(digit) {
      plain.add("{digit}")
    } else {
      plain.push_char(if letter is ',' | '٫' { '.' } else { letter })
    }
  }

  // Even zeros are refused there, since 1,200 may mean more than a thousand.
  if plain.cut('.') is (_, some(decimals)) and decimals.size > 2 { fail Mistake.unreadable }
  seconds = Seconds.read(plain) else fail Mistake.unreadable
  TravelTime.of(seconds) else fail Mistake.out_of_range
}

expect read(" ٤٫٥ ") == 4.5
expect read("1,200") fails Mistake.unreadable

test "every time reads back, with a point or a comma" (time: TravelTime) {
  expect read("{time}") == time and read("{time}".replace(".", ",")) == time
}
