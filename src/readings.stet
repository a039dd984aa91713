// What the check digit says about the scrap of a tracking number, apart from any list. It tells a
// misread number from one that's sound and isn't listed today.
import ./evidence { Answer, Evidence, Question }
import ./mark { Mark }
import ./shipment { Line, Spot }
import ./tracking {
  Digit, Serial, check_digit, digits_end, digits_start, number_size, printed_digit,
}

pub type Verdict =
  // No text of two letters, nine digits and two letters fits.
  | wrong_shape
  | none_pass
  // The serial and its check digit.
  | one_passes(Text)
  | several_pass

// For each position of the number, the characters that it may hold.
type Layout = List<List<u8>>

pub fn verdict(known: Evidence) -> Verdict {
  var layouts = List<Layout>()
  lay_out(known.scraps[Int(Line.tracking)], known.answers, [], edit layouts)
  if layouts.is_empty() { return :wrong_shape }

  var passing = List<Text>()
  for layout in layouts {
    add_passing(layout[digits_start..digits_end], [0; 8], 0, edit passing)
  }

  match passing {
    [] => :none_pass
    [digits] => :one_passes(digits)
    else => :several_pass
  }
}

// Adds each way to lay the marks over the rest of the number, after the positions in `laid`.
fn lay_out(marks: [Mark], answers: [Answer], laid: [List<u8>], edit layouts: List<Layout>) {
  first_seen = marks.find_where(mark => mark is not :gap) else marks.size
  if laid.size == number_size {
    if first_seen == marks.size { layouts.push(copy laid) }
    return
  }

  // The next position is under the next character, or else under a gap that comes before that.
  if first_seen < marks.size {
    choices = choices_at(laid.size, marks[first_seen], answers)
    if not choices.is_empty() {
      lay_out(marks[first_seen + 1..], answers, laid + [choices], edit layouts)
    }
  }

  if first_seen > 0 {
    choices = choices_at(laid.size, :gap, answers)
    if not choices.is_empty() {
      lay_out(marks[first_seen - 1..], answers, laid + [choices], edit layouts)
    }
  }
}

fn choices_at(position: Size, mark: Mark, answers: [Answer]) -> List<u8> {
  is_digit = digits_start <= position < digits_end
  alphabet = if is_digit { "0123456789" } else { "ABCDEFGHIJKLMNOPQRSTUVWXYZ" }
  here = Question.position(Spot { line: :tracking, position })
  alphabet.bytes.filter(printed => {
    mark.penalty(printed) is not none
      and answers.all(answer => answer.question != here or answer.mark.penalty(printed) is not none)
  })
}

// Tries each choice for the serial's digits from `at` on, and stops once two readings have passed.
fn add_passing(choices: [List<u8>], take serial: Serial, at: Size, edit passing: List<Text>) {
  if passing.size >= 2 { return }

  if at == serial.size {
    check = check_digit(serial)
    if choices[at].has(printed_digit(check)) {
      passing.push_unique("{serial.map(digit => "{digit}").join("")}{check}")
    }

    return
  }

  for printed in choices[at] {
    serial[at] = Digit(printed - '0')
    add_passing(choices, serial, at + 1, edit passing)
  }
}
