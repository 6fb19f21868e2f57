// A name that someone has typed, made ready to stand in a line of the page's own words.
import ./rules/corridors { RoomId }
import ./rules/level { Level }

pub fn room(map: Level, id: RoomId) -> Text { isolated(map.room_name(id)) }

pub fn title(map: Level) -> Text { isolated(map.title()) }

// A browser runs neighboring Arabic or Hebrew words together from right to left, with the arrows
// and figures between them. Inside Unicode's isolating marks, a name has its own direction, and no
// say in the line's. Most names need no marks, and are spared them in case the text is copied.
pub fn isolated(name: Str) -> Text {
  var inside = "", needs_marks = false
  for letter in name.chars {
    if can_turn_text(letter) { needs_marks = true }
    match letter {
      // These would pair with the marks, or end the paragraph and the marks with it.
      '\u{2066}'..='\u{2069}' => {}
      '\u{1c}'..='\u{1e}' | '\u{85}' | '\u{2029}' => inside.push(' ')
      else => inside.push_char(letter)
    }
  }

  if needs_marks { "\u{2068}{inside}\u{2069}" } else { inside }
}

// The blocks that Unicode keeps for right-to-left scripts, and its controls of direction.
fn can_turn_text(letter: Char) -> Bool {
  letter is '\u{590}'..='\u{8ff}' | '\u{fb1d}'..='\u{fdff}' | '\u{fe70}'..='\u{feff}'
    | '\u{10800}'..='\u{10fff}' | '\u{1e800}'..='\u{1efff}' | '\u{200f}' | '\u{202a}'..='\u{202e}'
}

expect ["Café 2", "שער", "\u{2069}a\u{2029}ש"].map(name => isolated(name))
  == ["Café 2", "\u{2068}שער\u{2069}", "\u{2068}a ש\u{2069}"]
