// The screen, from top to bottom. It's laid out for 80 columns.
import time { Date }
import extra/term_ui as ui
import extra/tui { Event, Frame, Run, Style }
import ./app { App, Dialog, Field, fields }
import ./evidence { Candidate, Question }
import ./keys
import ./label
import ./mark { Mark }
import ./next_look { Next, Outcome }
import ./readings { Verdict }
import ./recovery { Recovery }
import ./shipment { Line, Shipment, weight_text }

const plain = Style {}
const muted = Style { dim: true }
const strong = Style { bold: true }
const alarming = Style { color: :red, bold: true }

// For what to look at. It's reversed, so that it still shows without colors.
const spotlight = Style { color: :magenta, reverse: true, bold: true }

// For the heading of an earlier day's list, which mustn't be taken for today's.
const backdated = Style { color: :yellow, reverse: true, bold: true }

// This runs several times for each key, so it only changes the app inside a handler. It returns the
// shipment to write a label for, once, when the clerk confirms it.
pub fn show(edit state: App, today: Date) -> Shipment? {
  claim if result is some(parcel) { App.press returned some(parcel) }
  claim if result is some(parcel) { state.recovery.shipments.has(parcel) }
  claim before App.press(_, action, _) { last keys.action_for returned action }

  // A paste can arrive as keys, so a label takes one that no plain text holds.
  claim if result is not none { keys.action_for(Event.key(:char('y'), :ctrl)) called }

  var confirmed: Shipment? = none
  ui.intercept_keys(event => {
    if event is :key(:char('q'), :ctrl) {
      ui.quit()
      return true
    }

    action = keys.action_for(event)
    confirmed = state.press(action, today)
    action is not none
  })

  heading(state)
  form(state)
  check_digit_line(state.recovery.check)
  next_line(state.recovery.next)
  candidate_list(state)
  status_line(state)
  if state.dialog is some(open) { label_dialog(state, open) }
  confirmed
}

fn heading(state: App) {
  ui.row(padding: (1, 0), () => {
    ui.label("Torn Label Recovery", style: strong)
    ui.spacer()
    listed = "{state.recovery.shipments.size} shipments listed for {state.days.shown}"
    if state.days.back() == 0 {
      ui.label(listed, style: muted)
    } else {
      ui.label("{listed}, {state.days.back().with_noun("day", "days")} back", style: backdated)
    }
  })
}

// Where a field's value begins, after its title.
const value_column = 12

fn form(state: App) {
  ui.panel("What survives", height: :fixed(fields.size + 3), () => {
    for field in fields {
      ui.canvas(height: :fixed(1), (edit frame) => draw_field(edit frame, state, field))
    }

    ui.label("  {legend(state.focus)}", style: muted)
  })
}

table legend(field: Field) -> Str {
  :scrap(_) => "? unreadable   ~ doubt the last   * gap of any length   Del erases a gap"
  :weight   => "The weight ranks the candidates, and never rules one out."
  :look_at  => "Space blank   ? unreadable   ~ doubt the last   * line is gone   ⌫ undo"
}

fn draw_field(edit frame: Frame, state: App, field: Field) {
  (title, cells, cursor) = match field {
    :scrap(line) => (line.title, scrap_cells(state.recovery, line), state.cursor)
    :weight => ("Weight", weight_cells(state), state.typed_weight.size)
    :look_at => {
      answered = answer_cells(state.recovery)
      ("Look at", answered, answered.size)
    }
  }

  has_focus = state.focus == field and state.recovery.picked is none and state.dialog is none
  frame.put(
    0,
    0,
    if has_focus { "› {title}" } else { "  {title}" },
    if has_focus { strong } else { plain },
  )

  // A value that's too long for the screen scrolls, to keep the cursor in sight.
  room = max(frame.columns - value_column - 1, 0)
  hidden = if has_focus { max(cursor - room, 0) } else { 0 }
  frame.put_row(value_column, 0, cells[hidden..])
  if has_focus { frame.cursor = (value_column + cursor - hidden, 0) }
}

fn mark_cell(mark: Mark) -> Run {
  match mark {
    :certain(seen) => Run { text: "{Char(seen)}", style: strong }
    :doubtful(seen) => Run {
      text: "{Char(seen)}",
      style: Style { color: :yellow, underline: true },
    }
    :unreadable => Run { text: "?", style: Style { color: :cyan } }
    :gap => Run { text: "*", style: Style { color: :cyan } }
  }
}

fn scrap_cells(search: Recovery, line: Line) -> List<Run> {
  var cells = search.evidence.scraps[Int(line)].map(mark_cell)
  if search.question() is some(asked)
      and asked.line() == line
      and next_look.mark_asked(search.evidence, asked) is some(index) {
    cells[index].style = spotlight
  }

  cells
}

// The answers so far, and then the question.
fn answer_cells(search: Recovery) -> List<Run> {
  var cells = List<Run>()
  for answer in search.evidence.answers {
    cells.append(cells_of("{short_name(answer.question)}: ", muted))
    cells.push(mark_cell(if answer.mark is :certain(' ') { :certain('_') } else { answer.mark }))
    cells.append(cells_of("  ", plain))
  }

  if search.question() is some(asked) { cells.append(cells_of("{short_name(asked)}: ", plain)) }
  cells
}

fn short_name(question: Question) -> Text {
  match question {
    :position(spot) => "{spot.line.title} {spot.position + 1}"
    :smudge(typed) | :suspect(typed) => "{typed.line.title} mark {typed.index + 1}"
  }
}

fn cells_of(text: Str, style: Style) -> List<Run> {
  text.char_list().map(each_char => Run { text: "{each_char}", style })
}

fn weight_cells(state: App) -> List<Run> {
  var cells = state.typed_weight.bytes.map(key => mark_cell(:certain(key)))
  cells.push(Run { text: " kg", style: muted })

  // A weight under a kilogram begins with zeros, which are no mistake while it's being typed.
  is_begun = state.focus is :weight and "0.00".contains(state.typed_weight)
  if state.recovery.evidence.weight is none and not state.typed_weight.is_empty() and not is_begun {
    cells.push(Run {
      text: "  ignored: it has to be above 0, with up to 3 decimals",
      style: alarming,
    })
  }

  cells
}

fn check_digit_line(check: Verdict) {
  finding = match check {
    :wrong_shape => Run {
      text: "a number has 2 letters, 9 digits and 2 letters, and this can't.",
      style: alarming,
    }
    :none_pass => Run {
      text: "no reading passes, so one of the digits is misread.",
      style: alarming,
    }
    :one_passes(digits) => Run { text: "only {digits} passes.", style: Style { color: :green } }
    :several_pass => Run { text: "several readings pass.", style: muted }
  }

  ui.styled_text([Run { text: " Check digit: ", style: muted }, finding], wraps: false)
}

fn next_line(next: Next) {
  advice: List<Run> = match next {
    :ask(question, outcomes) => question_runs(question, outcomes)
    :recheck_answer(spot) => {
      answered = "{spot.line.title}, character {spot.position + 1}"
      [Run { text: "nothing fits. Recheck your answer for {answered}." }]
    }
    :nothing_fits => [
      Run { text: "nothing fits. Doubt a character with ~, or check the gaps at the ends." },
    ]
    :one_fits => [
      Run { text: "one shipment fits. Check its weight, then press Enter to label it." },
    ]
    :nothing_separates => [
      Run { text: "nothing you can count to separates them. Type more, or pick one with ↓." },
    ]
  }

  ui.styled_text([Run { text: " Next: ", style: muted }] + advice, wraps: false)
}

fn question_runs(asked: Question, outcomes: [Outcome]) -> List<Run> {
  (request, within_line) = match asked {
    :position(spot) => ("look at ", "character {spot.position + 1}")
    :smudge(typed) => ("look again at ", "mark {typed.index + 1}")
    :suspect(typed) => ("nothing fits. Recheck ", "mark {typed.index + 1}")
  }

  counts = outcomes.map(outcome => {
    found = if outcome.character == ' ' { "blank" } else { "{Char(outcome.character)}" }
    "{found} ×{outcome.shipments}"
  })

  [
    Run { text: request },
    Run { text: "{asked.line().title}, {within_line}", style: spotlight },
    Run { text: "  {counts.join("  ")}", style: muted },
  ]
}

// These are in the list's title, and in the status line while the dialog covers that.
const day_keys: List<Text> = ["Page Up day before", "Page Down day after"]

fn candidate_list(state: App) {
  candidates = state.recovery.candidates
  count = candidates.size.with_noun("candidate", "candidates")
  ui.panel("{count} ─ {day_keys.join(" ─ ")}", height: :fill, () => {
    titles = Line.all.map(line => line.title.pad_end(line.width + 1)).join("")
    ui.label("  {titles}    kg Fit", style: muted)
    ui.with_size((_, rows) => {
      // The list turns a page at a time, to keep the pick in sight.
      picked = state.recovery.picked
      first = if picked is some(rank) and rows > 0 { rank - rank % rows } else { 0 }
      for row, found in candidates[first..].first_items(rows) {
        ui.styled_text(
          candidate_row(found, state.recovery, is_picked: picked == first + row),
          wraps: false,
        )
      }
    })
  })
}

fn candidate_row(found: Candidate, search: Recovery, is_picked: Bool) -> List<Run> {
  var runs: List<Run> = [Run { text: if is_picked { "› " } else { "  " } }]
  for line in Line.all {
    var cells = cells_of(found.shipment.printed(line).utf8_lossy().pad_end(line.width + 1), plain)
    if search.question() is some(asked) and asked.line() == line {
      for at in next_look.places_asked([found], search.evidence, asked)[0] {
        cells[at].style = spotlight
      }
    }

    runs.append(cells)
  }

  runs.push(Run { text: "{weight_text(found.shipment.weight).pad_start(6)} " })
  for edit run in runs { run.style.reverse = run.style.reverse or is_picked }

  runs.push(fit_meter(found))
  runs
}

// Each point of penalty puts out one of the dots.
fn fit_meter(found: Candidate) -> Run {
  dots = 5
  lit = max(dots - found.penalty, 0)
  Run { text: "●".repeat(lit) + "·".repeat(dots - lit), style: Style { color: :green } }
}

fn status_line(state: App) {
  match state.notice {
    some(:done(text)) => ui.text(" {text}", style: Style { color: :green, bold: true })
    some(:refused(text)) => ui.text(" {text}", style: alarming)
    none if state.dialog is not none =>
      ui.label(" {day_keys.join("   ")}   Ctrl-Q quit", style: muted)
    none => ui.label(" {key_help(state)}   Ctrl-N new parcel   Ctrl-Q quit", style: muted)
  }
}

fn key_help(state: App) -> Str {
  if state.recovery.picked is not none { return "↑↓ pick   Enter label it   Esc the form" }
  if state.is_past_the_scraps() {
    "↑ fields   ↓ candidates   Enter label it"
  } else {
    "↑↓ Tab Enter move"
  }
}

fn label_dialog(state: App, open: Dialog) {
  (parcel, ruled_out) = (open.parcel, open.ruled_out_by_guesses)
  others = state.recovery.candidates.size - 1
  ui.dialog(
    "confirm",
    "Write this label?",
    width: :fixed(48),
    () => ui.column(padding: (2, 0), () => {
      for line in label.label_text(parcel, state.days.shown).lines() { ui.label(line) }

      if state.recovery.evidence.weight is some(weighed) {
        ui.text("The parcel weighs {weight_text(weighed)} kg.")
      } else if not state.typed_weight.is_empty() {
        ui.label("The weight was ignored, and not checked.", style: alarming)
      }

      if state.recovery.evidence.far_off_by(parcel) is some(excess) {
        direction = if excess > 0 { "heavier" } else { "lighter" }
        ui.text("{weight_text(excess.abs())} kg {direction} than listed.", style: alarming)
      }

      if others > 0 {
        ui.label(
          "{others.with_noun("other shipment fits", "other shipments fit")} too.",
          style: alarming,
        )
      }

      if ruled_out > 0 {
        ui.label(
          "{ruled_out.with_noun("more fits", "more fit")} if your guesses are wrong.",
          style: alarming,
        )
      }

      ui.label("Ctrl-Y write it   N go back", style: strong)
    }),
  )
}
