// Helpers that type into the form and read its screen, with no terminal, and then the tests.
import random { Rng }
import ./app { full_form, short_form }
import ./day_list
import ./evidence { Evidence }
import ./keyboard {
  backspace, ctrl_n, ctrl_u, ctrl_y, delete, down, end, escape, home, left, page_down, page_up,
  pasted, right, shift_tab, up,
}
import ./samples {
  Damage, damaged, four_shipments, late_parcel, lists_of, look_at, marks_of, thursday, ways_to_lay,
}
import ./answers
import ./shipment { Spot }

// Runs the view on these keys, and gives its last frame and whether it confirmed a label.
fn run_view(edit state: App, typed: Str, size: (Int, Int), today: Date) -> (Frame, Bool) {
  var session = ui.Session.new(size), is_confirmed = false
  session.send_keys(typed, uses_alt: false)
  frame = session.render((edit provider) => with ui.View = edit provider {
    if show(edit state, today) is not none { is_confirmed = true }
  })

  (frame, is_confirmed)
}

const usual_size = (80, 24)

pub fn send(edit state: App, typed: Str, size: (Int, Int) = usual_size, on: Date? = none) -> Frame {
  run_view(edit state, typed, size, on else state.starting_day).0
}

pub fn is_confirmed_by(typed: Str) -> Bool {
  var state = short_form()
  run_view(edit state, typed, usual_size, thursday).1
}

// The screen after these keys, with the list of four shipments.
pub fn frame_after(typed: Str, size: (Int, Int) = usual_size) -> Frame {
  var state = short_form()
  send(edit state, typed, size)
}

pub fn screen_after(typed: Str) -> Text { frame_after(typed).text() }

// The same, with the day's whole list.
pub fn full_frame_after(typed: Str) -> Frame {
  var state = full_form()
  send(edit state, typed)
}

pub fn full_screen_after(typed: Str) -> Text { full_frame_after(typed).text() }

// From the first field, this goes down to the first candidate.
pub fn to_the_list() -> Text { down.repeat(fields.size) }

// With the whole form blank, this goes to the field for answers.
pub const to_the_looks = "\r\r\r\r\r"

// These keys leave three candidates on the whole list, and end in "Look at".
pub const smudged_morris = "\t*?ORRI\t\t3806\t\t"

// What the heading says about the list.
pub fn heading_in(frame: Frame) -> Text {
  frame.text().lines()[0].trim().trim_prefix("Torn Label Recovery").trim()
}

// The part of the heading that stands out, as it does for an earlier day's list.
pub fn backdated_in(frame: Frame) -> List<Text> {
  frame.runs()[0].filter(run => run.style == backdated).map(run => run.text)
}

// What a field shows after its title.
pub fn value_in(frame: Frame, field: Field) -> Text {
  row = frame.text().lines()[2 + (fields.find(field) else panic("it's a field"))]
  row.char_list()[value_column + 1..79].map(shown => "{shown}").join("").trim()
}

// The highlighted text in the row of the form that holds this line's scrap.
pub fn spotlit_in(frame: Frame, line: Line) -> List<Text> {
  frame.runs()[2 + Int(line)].filter(run => run.style == spotlight).map(run => run.text)
}

// The row that says what to do next, after "Next: ".
pub fn next_in(frame: Frame) -> Text { frame.text().lines()[11].trim().trim_prefix("Next: ") }

// Each candidate's name and how many dots it has.
pub fn listed_in(frame: Frame) -> List<Text> {
  frame.text()
    .lines()[14..22]
    .filter(row => row.contains("●"))
    .map(row => { "{row.words().list()[2..4].join(" ")} {row.count("●")}" })
}

pub fn picked_row(frame: Frame) -> Text {
  frame.text().lines().filter(row => row.contains("› RB")).join("")
}

pub fn status_in(frame: Frame) -> Text { frame.text().lines()[23].trim() }

// The texts in the alarm style, from the top of the screen down.
pub fn alarms_in(frame: Frame) -> List<Text> {
  frame.runs().flat_map(row => row.filter(run => run.style == alarming).map(run => run.text.trim()))
}

pub fn has_a_highlight(frame: Frame) -> Bool {
  frame.runs().any(row => row.any(run => run.style == spotlight))
}

// The highlighted text, from the top of the screen down.
pub fn spotlit_after(typed: Str) -> List<Text> {
  frame_after(typed).runs().flat_map(row => {
    row.filter(run => run.style == spotlight).map(run => run.text)
  })
}

// Each candidate's name, with what's highlighted in brackets.
pub fn spotlit_names_in(frame: Frame) -> List<Text> {
  frame.runs()[14..14 + listed_in(frame).size].map(row => {
    shown = row.map(run => if run.style == spotlight { "[{run.text}]" } else { run.text }).join("")
    shown.words().list()[2..4].join(" ")
  })
}

test "a blank form lists every shipment" {
  screen = screen_after("")
  expect screen.contains("4 shipments listed for 2027-01-07") and screen.contains("4 candidates")
  expect screen.contains(
    "RB123456785GB ANNA HALL       1 MILL LANE      5062 MARLBY     1.000 ●●●●●"
  )
}

test "the weight moves the nearest shipment to the top" {
  rows = screen_after("\t\t\t\t5,01").lines().filter(row => row.contains("RB1234"))
  expect rows.size == 4 and rows[0].contains("BEN COLES") and rows[3].contains("1.000 ·····")
}

test "each point of penalty puts out one dot" {
  rows = screen_after("rb12345673~").lines().filter(row => row.contains("MARLBY"))
  expect rows.map(row => row.count("●")) == [5, 4, 3]
}

test "a long line scrolls to keep the cursor on the screen" {
  frame = frame_after(pasted("?".repeat(200)) + "z")
  expect frame.text().contains("??Z*") and frame.cursor == (78, 2)
}

test "any size of screen can be drawn" {
  size = (each(1, 13, 40, 300), each(1, 12, 100))
  frame = frame_after("rb1\tanna", size)
  expect (frame.columns, frame.rows) == size
}

test "what to look at is highlighted in the scrap and in each candidate" {
  expect spotlit_after("rb1234567?5gb") == ["?", "Tracking, mark 10", "8", "4"]
  expect spotlit_after("rb12") == ["*", "Tracking, character 10", "8", "3", "4", "6"]
  expect screen_after("rb1234567?5*gb").contains("look again at Tracking, mark 10  8 ×1  4 ×1")
  expect screen_after("rb12").contains("look at Tracking, character 10  8 ×1  3 ×1  4 ×1  6 ×1")
}

test "an answer narrows the list, and can be doubted or taken back" {
  expect screen_after(to_the_looks + "3").contains("one shipment fits")
  expect screen_after(to_the_looks + "3~").contains("3 candidates")
  expect screen_after(to_the_looks + "3{backspace}").contains("4 candidates")
  expect screen_after(to_the_looks + "34").contains("There's no position to look at.")
  expect screen_after(to_the_looks + pasted("?7")).contains("one position at a time")
}

test "? moves on to another position, and * to another line" {
  expect screen_after(to_the_looks + "?").contains("Tracking 10: ?  Tracking 11:")
  expect screen_after(to_the_looks + "*").contains("Tracking 10: *  Name ")
  expect screen_after(to_the_looks + "***").contains("nothing you can count to separates them")
}

test "only the last of several answers is doubted or taken back, and Ctrl-U takes back all" {
  two_answers = to_the_looks + "?5"
  expect screen_after(two_answers + "~").contains("Tracking 10: ?  Tracking 11: 5")
  expect screen_after(two_answers + backspace) == screen_after(to_the_looks + "?")
  expect screen_after(two_answers + ctrl_u) == screen_after(shift_tab)
}

test "Space answers that the position is blank" {
  screen = screen_after("\rben\r\r\r\r* ")
  expect screen.contains("Name 9: _") and screen.contains("1 candidate ")
}

// The same, once the smudge has turned out to be unreadable.
const torn_morris = "{smudged_morris}?"

test "no position is asked about in a name whose start is torn off" {
  screen = full_screen_after(torn_morris)
  expect screen.contains("3 candidates") and screen.contains("look at Tracking, character 2 ")

  frame = full_frame_after(torn_morris + "*")
  expect frame.text().contains("look at Street, character 2 ")
  expect spotlit_in(frame, :name).is_empty() and spotlit_in(frame, :street) == ["*"]

  found = full_screen_after(torn_morris + "*6")
  expect found.contains("1 candidate ") and found.contains("DAN MORRIS")
}

test "it says so if only what lies past a tear separates the candidates" {
  frame = full_frame_after(torn_morris + "**")
  expect frame.text().contains("3 candidates") and not frame.text().contains("look at")
  expect frame.text()
    .contains("Next: nothing you can count to separates them. Type more, or pick one with ↓.")
  expect not has_a_highlight(frame)
}

test "a number is asked about up to its tear, and no further" {
  screen = full_screen_after("r8~95?623*se\r\r\r\r0.95")
  expect screen.contains("4 candidates") and screen.contains("look at Name, character 5 ")
  expect screen.lines()[14..18].map(row => row.words().get(1) else "")
    == ["RB950623665SE", "RB950623688SE", "RB950623691SE", "RB950623674SE"]

  before_the_tear = "RB9506236?*SE\r\r\r\r\r"
  expect full_screen_after(before_the_tear).contains("look again at Tracking, mark 10 ")
  found = full_screen_after(before_the_tear + "8")
  expect found.contains("1 candidate ") and found.contains("LENA JOHNSTON")
}

test "a blank at the start of a torn line covers no position" {
  (name, asked, lit) = each(
    (" IAN *T", "look at Street, character 2 ", List<Text>()),
    (" IAN ?*T", "look again at Name, mark 6 ", ["?"]),
  )

  frame = full_frame_after("*623*SE\r{name}")
  screen = frame.text()
  expect screen.contains("2 candidates")
  expect screen.contains("IAN JOHNSTON") and screen.contains("IAN FOSTER")
  expect screen.contains(asked) and spotlit_in(frame, :name) == lit
}

test "an answer stands when its line is torn afterwards" {
  screen = screen_after(to_the_looks + "3\t*gb")
  expect screen.contains("Tracking  *GB*") and screen.contains("Tracking 10: 3")
  expect screen.contains("1 candidate ") and screen.contains("ANNA HILL")
}

type Margin = Int where 0 <= it <= 2

test "a true answer about what's highlighted never loses the parcel" (
  which: u16,
  line: Line,
  margin: Margin,
  damage: [Damage; 5],
) {
  var search = Recovery(day_list.made_up(thursday))
  parcel = search.shipments[which % search.shipments.size]

  // Only the start of one line survives, so that many candidates remain and it's the one asked
  // about. After the margin, it has a mark for each character.
  start = damaged(parcel.printed(line)[..damage.size], damage, 0)
  marks = marks_of(" ".repeat(margin)) + start + [:gap]
  var known = Evidence {}
  known.scraps[Int(line)] = marks
  for other in Line.all.filter(other => other != line) { known.looks.push(look_at(other, 0, :gap)) }

  search.revise(known)
  while search.question is some(asked) {
    lit = scrap_cells(search, line).find_where(cell => cell.style == spotlight)
      else panic("nothing is highlighted")

    // A closing gap stands for the whole rest of the line, so there the clerk counts.
    is_closing_gap = marks[lit..].all(mark => mark is :gap)
    position = if is_closing_gap and asked is :position(spot) {
      spot.position
    } else {
      lit - margin
    }

    answers.apply(edit known, asked, :write(:certain(parcel.character_at(Spot { line, position }))))
    search.revise(known)
    expect search.candidates.any(found => found.shipment == parcel)
  }
}

test "a smudge past a tear is asked about, and its answer replaces it until it's undone" {
  asking = full_frame_after(smudged_morris)
  expect next_in(asking) == "look again at Name, mark 2  M ×2  N ×1"
  expect spotlit_in(asking, :name) == ["?"] and value_in(asking, :looks) == "Name mark 2:"
  expect spotlit_names_in(asking).sorted() == ["DAN [M]ORRIS", "MARK [M]ORRIS", "MARK [N]ORRIS"]

  answered = full_frame_after(smudged_morris + "M")
  expect value_in(answered, :scrap(:name)) == "*MORRI*"
  expect listed_in(answered) == ["DAN MORRIS 5", "MARK MORRIS 5"]
  expect next_in(answered).starts_with("look at Tracking, character 1 ")
  expect value_in(answered, :looks) == "Name mark 2: M  Tracking 1:"

  expect full_frame_after(smudged_morris + "M" + backspace).runs() == asking.runs()
}

test "a doubtful character is a smudge too, and stays doubtful if it can't be read" {
  doubted = "\r*M~ORRI\r\r3806\r\r"
  asking = full_frame_after(doubted)
  expect next_in(asking) == "look again at Name, mark 2  M ×2  N ×1"
  expect listed_in(asking) == ["DAN MORRIS 5", "MARK MORRIS 5", "MARK NORRIS 4"]

  answered = full_frame_after(doubted + "N")
  expect value_in(answered, :scrap(:name)) == "*NORRI*" and listed_in(answered) == ["MARK NORRIS 5"]

  unread = full_frame_after(doubted + "?")
  expect unread.runs()[3].any(run => run.text == "M" and run.style.underline)
  expect listed_in(unread) == listed_in(asking)
  expect next_in(unread).starts_with("look at Tracking, character 2 ")
}

test "a smudge in the number is asked about, and Space does nothing there" {
  smudged = "*6236??SE{shift_tab}"
  asking = full_frame_after(smudged)
  expect next_in(asking) == "look again at Tracking, mark 6  6 ×1  7 ×1  8 ×1  9 ×1"
  expect listed_in(asking).size == 4 and full_frame_after(smudged + " ").runs() == asking.runs()
  expect listed_in(full_frame_after(smudged + "8")) == ["LENA JOHNSTON 5"]
}

test "a position that a smudge covers isn't asked about" {
  expect next_in(full_frame_after("RB9506236?*SE{to_the_looks}?"))
    .starts_with("look at Name, character 5 ")
}

test "a candidate is counted and highlighted for each character that it could have" {
  smudged = "*623*SE\r*O?\r\r\r\r"
  asking = full_frame_after(smudged)
  expect next_in(asking) == "look again at Name, mark 3  H ×2  N ×2  S ×1"
  expect spotlit_names_in(asking) == ["IAN JO[H]NSTO[N]", "LENA JO[H]NSTO[N]", "IAN FO[S]TER"]
  expect listed_in(full_frame_after(smudged + "S")) == ["IAN FOSTER 5"]
}

test "a smudge doesn't separate candidates that could have the same character under it" {
  frame = full_frame_after("*623*SE\r*N?*TON")
  expect listed_in(frame) == ["IAN JOHNSTON 5", "LENA JOHNSTON 5"]
  expect next_in(frame).starts_with("look at Street, character 2 ")
}

test "* ends the questions about a line, whether it answers for a mark or a position" {
  gone = full_frame_after("*6236??SE{to_the_looks}*")
  expect value_in(gone, :scrap(:tracking)) == "*6236??SE*"
  expect value_in(gone, :looks) == "Tracking mark 6: *  Name 5:"

  // Tab goes on from the answers to the number.
  expect value_in(frame_after("{to_the_looks}*\tRB1234567?"), :looks) == "Tracking 10: *  Name 7:"
}

test "changing a line by hand drops the answers about its marks, and moving in it doesn't" {
  to_the_name = "\t\t"
  moved = "{smudged_morris}M{to_the_name}{home}{backspace}{end}{left}"
  expect value_in(full_frame_after(moved), :looks).starts_with("Name mark 2: M ")

  changed = full_frame_after(moved + "S\t\t\t\t")
  expect value_in(changed, :scrap(:name)) == "*MORRIS*"
    and value_in(changed, :looks) == "Tracking 1:"
  expect full_frame_after(moved + "S\t\t\t\t{backspace}").runs() == changed.runs()

  reopened = full_frame_after(smudged_morris + each("?", "*") + to_the_name + "S")
  expect next_in(reopened) == "look again at Name, mark 2  M ×2  N ×1"
}

const no_suspect = "nothing fits. Doubt a character with ~, or check the gaps at the ends."

// These keys end in the field for answers.
const misread_b = "R8950623688SE{shift_tab}"

test "when nothing fits, a suspect is highlighted, and its shipment can't be labelled" {
  frame = full_frame_after(misread_b)
  expect next_in(frame) == "nothing fits. Recheck Tracking, mark 2  B ×1"
  expect frame.text().contains(" 0 candidates") and not frame.text().contains("JOHNSTON")
  expect spotlit_in(frame, :tracking) == ["8"] and frame.text().contains("Tracking mark 2:")
  expect frame.runs()[2].any(run => run.text == "950623688SE")

  screen = full_screen_after(misread_b + each("", down) + "\r")
  expect screen.contains("No listed shipment fits") and not screen.contains("Write this label?")
}

test "a suspect can be corrected, made unreadable or doubted" {
  (keys, number, dots) =
    each(("B", "RB950623688SE*", 5), ("?", "R?950623688SE*", 5), ("8~", "R8950623688SE*", 4))

  frame = full_frame_after(misread_b + keys)
  expect value_in(frame, :scrap(:tracking)) == number
  expect listed_in(frame) == ["LENA JOHNSTON {dots}"]
}

test "a suspect that's confirmed isn't asked about again, nor one whose line is gone" {
  frame = full_frame_after(misread_b + each("8", "*"))
  expect next_in(frame) == no_suspect and value_in(frame, :scrap(:tracking)) == "R8950623688SE*"
}

test "a suspect with a close look-alike comes first, and Ctrl-U puts back what was typed" {
  misread = "CP530112923DE{shift_tab}"
  asking = full_frame_after(misread)
  expect next_in(asking) == "nothing fits. Recheck Tracking, mark 11  8 ×1"
  expect next_in(full_frame_after(misread + "3")) == "nothing fits. Recheck Tracking, mark 10  9 ×1"

  found = full_frame_after(misread + "39")
  expect listed_in(found) == ["SARA PATEL 5"] and found.text().contains("CP530112993DE SARA")
  expect full_frame_after(misread + "39" + ctrl_u).runs() == asking.runs()
}

test "one misreading in any line has a suspect, and two have none" {
  expect next_in(full_frame_after("RB950623688SE\tLENA J0HN"))
    == "nothing fits. Recheck Name, mark 7  O ×1"

  frame = full_frame_after("R8950623688SE\tLENA J0HN")
  expect next_in(frame) == no_suspect
  expect not has_a_highlight(frame)
}

test "the check digit tells a misread number from one that isn't listed" {
  misread = screen_after("RB473124828GB")
  expect misread.contains("no reading passes") and misread.contains("0 candidates")
  unlisted = screen_after("RB473?24829GB")
  expect unlisted.contains("only 473124829 passes") and unlisted.contains("0 candidates")
  expect screen_after("R8").contains("2 letters, 9 digits and 2 letters, and this can't.")
}

test "a late parcel stays a candidate when the paper before its line can't be read" {
  asking = "\t\t{each(" ~", " ")}37 MILL LANE\t1088\t\t"
  expect next_in(full_frame_after(asking)) == "nothing fits. Recheck Street, mark 1  1 ×1"

  answered = full_frame_after(asking + "?")
  expect value_in(answered, :scrap(:street)) == "*37 MILL LANE*"
  expect listed_in(answered) == ["PRIYA JOHNSON 5"] and answered.text().contains(" 137 MILL LANE")
  expect listed_in(full_frame_after(asking + "?" + page_up)) == ["ERIN DAVIS 5"]

  undone = full_frame_after(asking + "?" + page_up + backspace)
  expect undone.runs() == full_frame_after(asking + page_up).runs()
  expect listed_in(undone) == ["ERIN DAVIS 5"]
}

test "a suspect blank that can't be read becomes a gap at a scrap's edge, and ? inside it" {
  (name, mark, written) =
    each(("LENA JOHNSTO ", 13, "LENA JOHNSTO**"), ("LENA JOH STON", 9, "LENA JOH?STON*"))

  asking = "RB9506236\t{name}\t\t\t\t"
  expect next_in(full_frame_after(asking)) == "nothing fits. Recheck Name, mark {mark}  N ×1"

  answered = full_frame_after(asking + "?")
  expect value_in(answered, :scrap(:name)) == written and listed_in(answered) == ["LENA JOHNSTON 5"]
  expect value_in(answered, :looks) == "Name mark {mark}: ?"
}

// The keys for a character that's read, or else guessed, rightly or not. No guess is a blank.
fn reading_of(printed: u8, edit rng: Rng) -> Text {
  match rng.below(8) {
    0 => "{Char(printed)}~"
    1 if printed != ' ' => "{Char("078AENRS".bytes[rng.below(8)])}~"
    else => "{Char(printed)}"
  }
}

// The form once the clerk has read the starts of some lines, and then up to two positions.
fn guessed_at(parcel: Shipment, edit rng: Rng) -> App {
  var state = full_form()
  for line in Line.all {
    start = parcel.printed(line)[..rng.below(2) * rng.below(8)]
    _ = state.apply(:pasted(start.map(printed => reading_of(printed, edit rng)).join("")))
    _ = state.apply(:next_field)
  }

  _ = state.apply(:next_field)
  for _ in 0..rng.below(3) {
    some(:position(spot)) = state.recovery.question else break
    for key in reading_of(parcel.character_at(spot), edit rng).chars {
      _ = state.apply(:typed(key))
    }
  }

  state
}

// A slow model of whether a shipment fits, if each guess may be any character.
fn fits_whatever_the_guesses(known: Evidence, listed: Shipment) -> Bool {
  Line.all.all(line => {
    marks = known.scraps[Int(line)].map(mark => {
      if mark is :doubtful(seen) and seen != ' ' { Mark.unreadable } else { mark }
    })

    not ways_to_lay(marks, listed.printed(line), 0).is_empty()
  })
    and known.looks.all(look => match (look.question, look.mark) {
      (:position(spot), :certain(seen)) => listed.character_at(spot) == seen
      (:position(spot), :doubtful(' ')) => listed.character_at(spot) == ' '
      else => true
    })
}

test "whatever is guessed, the question counts the shipments that the guesses rule out" {
  set_time_limit(120s)
  shipments = day_list.made_up(thursday)
  var rng = random.new(5), strangers = 0, unwarned = 0
  for _ in 0..300 {
    parcel = shipments[rng.below(shipments.size)]
    var state = guessed_at(parcel, edit rng)
    candidates = state.recovery.candidates.map(found => found.shipment)
    if candidates.is_empty() { continue }

    more = shipments.count(listed => {
      fits_whatever_the_guesses(state.recovery.evidence, listed) and not candidates.has(listed)
    })

    warnings = alarms_in(send(edit state, "{down}\r")).filter(alarm => alarm.contains("guesses"))
    expect warnings == match more {
      0 => List<Text>()
      1 => ["1 more fits if your guesses are wrong."]
      else => ["{more} more fit if your guesses are wrong."]
    }

    // The harm: only strangers' labels are on offer, and nothing says so.
    expect candidates.has(parcel) or not warnings.is_empty()
    if not candidates.has(parcel) { strangers += 1 }
    if warnings.is_empty() { unwarned += 1 }
  }

  expect strangers > 5 and unwarned > 20
}

// These keys answer L for the number's first character, and end in the number.
const wrong_answer = "\t*MORRI\t\t3806\t\tL\t"

test "when only an answer about a position keeps a shipment out, Next names that answer" {
  frame = full_frame_after(wrong_answer + "CP")
  expect next_in(frame) == "nothing fits. Recheck your answer for Tracking, character 1."
  expect listed_in(frame).is_empty() and value_in(frame, :looks) == "Tracking 1: L"

  undone = full_frame_after("{wrong_answer}CP{shift_tab}{backspace}")
  expect listed_in(undone) == ["MARK MORRIS 5"] and undone.text().contains("CP216265916BE MARK")

  expect next_in(full_frame_after(wrong_answer + "CB")) == no_suspect
}

test "the advice about an answer takes no answer" {
  advised = "{wrong_answer}CP{shift_tab}"
  frame = full_frame_after(advised + each("C", "?", "*"))
  expect status_in(frame) == "There's no position to look at."
  expect frame.runs()[..23] == full_frame_after(advised).runs()[..23]
}

// The form once the clerk has answered some questions, each about one parcel or another, and has
// then typed the start of a line from the first.
fn answered_about(parcels: [Shipment], edit rng: Rng) -> App {
  var state = full_form()
  _ = state.apply(:previous_field)
  for _ in 0..rng.between(1, 4) {
    some(:position(spot)) = state.recovery.question else break
    printed = parcels[rng.below(parcels.size)].character_at(spot)
    keys = if rng.below(4) == 0 { "?" } else { reading_of(printed, edit rng) }
    for key in keys.chars { _ = state.apply(:typed(key)) }
  }

  line = Line.all[rng.below(Line.all.size)]
  while state.focus != :scrap(line) { _ = state.apply(:next_field) }

  _ = state.apply(:pasted(parcels[0].printed(line)[..rng.below(8)].utf8_lossy()))
  state
}

test "however positions are answered, Next names the latest answer that keeps a shipment out" {
  set_time_limit(120s)
  shipments = day_list.made_up(thursday)
  var rng = random.new(6), of_several = 0, earlier = 0, dead_ends = 0
  for _ in 0..400 {
    parcels = List.filled_by(2, _ => shipments[rng.below(shipments.size)])
    var state = answered_about(parcels, edit rng)
    (next, search) = (next_in(send(edit state, "")), state.recovery)
    if search.question is not none or not search.candidates.is_empty() {
      expect not next.contains("your answer")
      continue
    }

    looks = search.evidence.looks
    in_the_way = looks.filter(look => {
      others = looks.filter(other => other != look)
      not Evidence { ..search.evidence, looks: others }.candidates(shipments).is_empty()
    })

    if in_the_way.last()?.question is some(:position(spot)) {
      named = "{spot.line.title}, character {spot.position + 1}"
      expect next == "nothing fits. Recheck your answer for {named}."
      if in_the_way.size > 1 { of_several += 1 }
      if in_the_way.last() != looks.last() { earlier += 1 }
    } else {
      expect next == no_suspect
      dead_ends += 1
    }
  }

  expect of_several > 5 and earlier > 5 and dead_ends > 5
}
