// Helpers that type into the form and read its screen, with no terminal, and the tests of what's
// drawn. The tests of each other subject are in screens/ and conversations/.
import ./answers
import ./app { full_form, short_form }
import ./day_list
import ./evidence { Evidence }
import ./keyboard { down, pasted }
import ./samples { Damage, answer_at, damaged, marks_of, thursday }
import ./shipment { Spot }

// Runs the view on these keys, and gives its last frame and whether it confirmed a label.
fn run_view(edit state: App, typed: Str, size: (Int, Int), today: Date) -> (Frame, Bool) {
  var session = ui.Session.new(size), is_confirmed = false
  session.send_keys(typed, uses_alt: false)
  frame = session.render((edit provider) => with ui.View = edit provider {
    if show(edit state, today) is not none { is_confirmed = true }
  })

  (frame, is_confirmed)
}

const usual_size = (80, 24)

pub fn send(edit state: App, typed: Str, size: (Int, Int) = usual_size, on: Date? = none) -> Frame {
  run_view(edit state, typed, size, on else state.days.starting).0
}

pub fn is_confirmed_by(typed: Str) -> Bool {
  var state = short_form()
  run_view(edit state, typed, usual_size, thursday).1
}

// The screen after these keys, with the list of four shipments.
pub fn frame_after(typed: Str, size: (Int, Int) = usual_size) -> Frame {
  var state = short_form()
  send(edit state, typed, size)
}

pub fn screen_after(typed: Str) -> Text { frame_after(typed).text() }

// The same, with the day's whole list.
pub fn full_frame_after(typed: Str) -> Frame {
  var state = full_form()
  send(edit state, typed)
}

pub fn full_screen_after(typed: Str) -> Text { full_frame_after(typed).text() }

// From the first field, this goes down to the first candidate.
pub fn to_the_list() -> Text { down.repeat(fields.size) }

// With the whole form blank, this goes to "Look at".
pub const to_look_at = "\r\r\r\r\r"

// These keys leave three candidates on the whole list, and end in "Look at".
pub const smudged_morris = "\t*?ORRI\t\t3806\t\t"

// What the heading says about the list.
pub fn heading_in(frame: Frame) -> Text {
  frame.text().lines()[0].trim().trim_prefix("Torn Label Recovery").trim()
}

// The part of the heading that stands out, as it does for an earlier day's list.
pub fn backdated_in(frame: Frame) -> List<Text> {
  frame.runs()[0].filter(run => run.style == backdated).map(run => run.text)
}

// What a field shows after its title.
pub fn value_in(frame: Frame, field: Field) -> Text {
  row = frame.text().lines()[2 + (fields.find(field) else panic("it's a field"))]
  row.char_list()[value_column + 1..79].map(shown => "{shown}").join("").trim()
}

// The highlighted text in the row of the form that holds this line's scrap.
pub fn spotlit_in(frame: Frame, line: Line) -> List<Text> {
  frame.runs()[2 + Int(line)].filter(run => run.style == spotlight).map(run => run.text)
}

// The row that says what to do next, after "Next: ".
pub fn next_in(frame: Frame) -> Text { frame.text().lines()[11].trim().trim_prefix("Next: ") }

// What "Next" says when nothing fits, and it has no mark or answer to name.
pub const no_suspect = "nothing fits. Doubt a character with ~, or check the gaps at the ends."

// Each candidate's name and how many dots it has.
pub fn listed_in(frame: Frame) -> List<Text> {
  frame.text()
    .lines()[14..22]
    .filter(row => row.contains("●"))
    .map(row => { "{row.words().list()[2..4].join(" ")} {row.count("●")}" })
}

pub fn picked_row(frame: Frame) -> Text {
  frame.text().lines().filter(row => row.contains("› RB")).join("")
}

pub fn status_in(frame: Frame) -> Text { frame.text().lines()[23].trim() }

// The texts in the alarm style, from the top of the screen down.
pub fn alarms_in(frame: Frame) -> List<Text> {
  frame.runs().flat_map(row => row.filter(run => run.style == alarming).map(run => run.text.trim()))
}

pub fn has_a_highlight(frame: Frame) -> Bool {
  frame.runs().any(row => row.any(run => run.style == spotlight))
}

// The highlighted text, from the top of the screen down.
pub fn spotlit_after(typed: Str) -> List<Text> {
  frame_after(typed).runs().flat_map(row => {
    row.filter(run => run.style == spotlight).map(run => run.text)
  })
}

// Each candidate's name, with what's highlighted in brackets.
pub fn spotlit_names_in(frame: Frame) -> List<Text> {
  frame.runs()[14..14 + listed_in(frame).size].map(row => {
    shown = row.map(run => if run.style == spotlight { "[{run.text}]" } else { run.text }).join("")
    shown.words().list()[2..4].join(" ")
  })
}

test "a blank form lists every shipment" {
  screen = screen_after("")
  expect screen.contains("4 shipments listed for 2027-01-07") and screen.contains("4 candidates")
  expect screen.contains(
    "RB123456785GB ANNA HALL       1 MILL LANE      5062 MARLBY     1.000 ●●●●●"
  )
}

test "the weight moves the nearest shipment to the top" {
  rows = screen_after("\t\t\t\t5,01").lines().filter(row => row.contains("RB1234"))
  expect rows.size == 4 and rows[0].contains("BEN COLES") and rows[3].contains("1.000 ·····")
}

test "each point of penalty puts out one dot" {
  rows = screen_after("rb12345673~").lines().filter(row => row.contains("MARLBY"))
  expect rows.map(row => row.count("●")) == [5, 4, 3]
}

test "a long line scrolls to keep the cursor on the screen" {
  frame = frame_after(pasted("?".repeat(200)) + "z")
  expect frame.text().contains("??Z*") and frame.cursor == (78, 2)
}

test "any size of screen can be drawn" {
  size = (each(1, 13, 40, 300), each(1, 12, 100))
  frame = frame_after("rb1\tanna", size)
  expect (frame.columns, frame.rows) == size
}

test "what to look at is highlighted in the scrap and in each candidate" {
  expect spotlit_after("rb1234567?5gb") == ["?", "Tracking, mark 10", "8", "4"]
  expect spotlit_after("rb12") == ["*", "Tracking, character 10", "8", "3", "4", "6"]
  expect screen_after("rb1234567?5*gb").contains("look again at Tracking, mark 10  8 ×1  4 ×1")
  expect screen_after("rb12").contains("look at Tracking, character 10  8 ×1  3 ×1  4 ×1  6 ×1")
}

type Margin = Int where 0 <= it <= 2

test "a true answer about what's highlighted never loses the parcel" (
  which: u16,
  line: Line,
  margin: Margin,
  damage: [Damage; 5],
) {
  var search = Recovery(day_list.made_up(thursday))
  parcel = search.shipments[which % search.shipments.size]

  // Only the start of one line survives, so that many candidates remain and it's the one asked
  // about. After the margin, it has a mark for each character.
  start = damaged(parcel.printed(line)[..damage.size], damage, 0)
  marks = marks_of(" ".repeat(margin)) + start + [:gap]
  var known = Evidence {}
  known.scraps[Int(line)] = marks
  for other in Line.all.filter(other => other != line) {
    known.answers.push(answer_at(other, 0, :gap))
  }

  search.revise(known)
  while search.question() is some(asked) {
    lit = scrap_cells(search, line).find_where(cell => cell.style == spotlight)
      else panic("nothing is highlighted")

    // A closing gap stands for the whole rest of the line, so there the clerk counts.
    is_closing_gap = marks[lit..].all(mark => mark is :gap)
    position = if is_closing_gap and asked is :position(spot) {
      spot.position
    } else {
      lit - margin
    }

    answers.apply(edit known, asked, :write(:certain(parcel.character_at(Spot { line, position }))))
    search.revise(known)
    expect search.candidates.any(found => found.shipment == parcel)
  }
}

test "the check digit tells a misread number from one that isn't listed" {
  misread = screen_after("RB473124828GB")
  expect misread.contains("no reading passes") and misread.contains("0 candidates")
  unlisted = screen_after("RB473?24829GB")
  expect unlisted.contains("only 473124829 passes") and unlisted.contains("0 candidates")
  expect screen_after("R8").contains("2 letters, 9 digits and 2 letters, and this can't.")
}
