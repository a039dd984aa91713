// A clerk who fills in the form, for the random conversations in this folder.
import random { Rng }
import ../app { App, Field, act, go_to }
import ../shipment { Line, Spot }

pub fn paste_into(edit state: App, field: Field, text: Str) {
  go_to(edit state, field)
  _ = act(edit state, :pasted(text))
}

// The form with a text in each line and in the weight, and the focus on "Look at".
pub fn filled_in(take state: App, lines: [Text], weight: Str = "") -> App {
  for line in Line.all { paste_into(edit state, :scrap(line), lines[Int(line)]) }

  paste_into(edit state, :weight, weight)
  go_to(edit state, :look_at)
  state
}

// Answers up to this many questions, for as long as they're about positions.
pub fn answer_positions(edit state: App, most: Int, keys_for: fn(Spot) -> Text) {
  go_to(edit state, :look_at)
  for _ in 0..most {
    some(:position(spot)) = state.recovery.question() else break
    for key in keys_for(spot).chars { _ = act(edit state, :typed(key)) }
  }
}

// The keys for a character that's read, or else guessed, rightly or not. No guess is a blank.
pub fn reading_of(printed: u8, edit rng: Rng) -> Text {
  match rng.below(8) {
    0 => "{Char(printed)}~"
    1 if printed != ' ' => "{Char("078AENRS".bytes[rng.below(8)])}~"
    else => "{Char(printed)}"
  }
}
