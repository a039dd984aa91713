// The screen, from top to bottom. It's laid out for 80 columns.
import extra/term_ui as ui
import extra/tui { Frame, Run, Style }
import ./app { App, Field, fields }
import ./evidence { Candidate }
import ./keys
import ./label
import ./scrap { Mark }
import ./shipment { Line, Shipment, weight_text }

const plain = Style {}
const muted = Style { dim: true }
const strong = Style { bold: true }
const alarming = Style { color: :red, bold: true }

// This runs several times for each key, so it only changes the app inside a handler. It returns the
// shipment to write a label for, once, when the clerk confirms it.
pub fn show(edit state: App) -> Shipment? {
  var confirmed: Shipment? = none
  ui.intercept_keys(event => {
    if event is :key(:char('q'), :ctrl) {
      ui.quit()
    } else {
      confirmed = state.apply(keys.action_for(event) else return false)
    }

    true
  })

  heading(state)
  form(state)
  candidate_list(state)
  status_line(state)
  if state.proposed is some(parcel) { confirmation(state, parcel) }
  confirmed
}

fn heading(state: App) {
  ui.row(padding: (1, 0), () => {
    ui.label("Torn Label Recovery", style: strong)
    ui.spacer()
    ui.label("{state.recovery.shipments.size} shipments listed for {state.day}", style: muted)
  })
}

// Where a field's value begins, after its title.
const value_column = 12

fn form(state: App) {
  ui.panel("What survives", height: :fixed(fields.size + 3), () => {
    for field in fields {
      ui.canvas(height: :fixed(1), (edit frame) => draw_field(edit frame, state, field))
    }

    ui.label(
      "  ? unreadable   ~ doubt the last one   * gap of any length   Del erases a gap",
      style: muted,
    )
  })
}

fn draw_field(edit frame: Frame, state: App, field: Field) {
  (title, cells, cursor) = match field {
    :scrap(line) =>
      (line.title, state.recovery.evidence.scraps[Int(line)].map(mark_cell), state.cursor)
    :weight => ("Weight", weight_cells(state), state.typed_weight.size)
  }

  has_focus = state.focus == field and state.recovery.picked is none and state.proposed is none
  frame.put(
    0,
    0,
    if has_focus { "› {title}" } else { "  {title}" },
    if has_focus { strong } else { plain },
  )

  // A value that's too long for the screen scrolls, to keep the cursor in sight.
  room = max(frame.columns - value_column - 1, 0)
  hidden = if has_focus { max(cursor - room, 0) } else { 0 }
  frame.put_row(value_column, 0, cells[hidden..])
  if has_focus { frame.cursor = (value_column + cursor - hidden, 0) }
}

fn mark_cell(mark: Mark) -> Run {
  match mark {
    :certain(seen) => Run { text: "{Char(seen)}", style: strong }
    :doubtful(seen) => Run {
      text: "{Char(seen)}",
      style: Style { color: :yellow, underline: true },
    }
    :unreadable => Run { text: "?", style: Style { color: :cyan } }
    :gap => Run { text: "*", style: Style { color: :cyan } }
  }
}

fn weight_cells(state: App) -> List<Run> {
  var cells = state.typed_weight.bytes.map(key => mark_cell(:certain(key)))
  cells.push(Run { text: " kg", style: muted })
  if state.recovery.evidence.weight is none and not state.typed_weight.is_empty() {
    cells.push(Run {
      text: "  ignored: it has to be above 0, with up to 3 decimals",
      style: alarming,
    })
  }

  cells
}

fn candidate_list(state: App) {
  candidates = state.recovery.candidates
  ui.panel(candidates.size.with_noun("candidate", "candidates"), height: :fill, () => {
    titles = Line.all.map(line => line.title.pad_end(line.width + 1)).join("")
    ui.label("  {titles}    kg Fit", style: muted)
    ui.with_size((_, rows) => {
      // The list turns a page at a time, to keep the pick in sight.
      picked = state.recovery.picked
      first = if picked is some(rank) and rows > 0 { rank - rank % rows } else { 0 }
      for row, found in candidates[first..].first_items(rows) {
        ui.styled_text(candidate_row(found, is_picked: picked == first + row), wraps: false)
      }
    })
  })
}

fn candidate_row(found: Candidate, is_picked: Bool) -> List<Run> {
  var runs: List<Run> = [Run { text: if is_picked { "› " } else { "  " } }]
  for line in Line.all {
    runs.push(Run { text: found.shipment.printed(line).utf8_lossy().pad_end(line.width + 1) })
  }

  runs.push(Run { text: "{weight_text(found.shipment.weight).pad_start(6)} " })
  for edit run in runs { run.style.reverse = is_picked }

  runs.push(fit_meter(found))
  runs
}

// Each point of penalty puts out one of the dots.
fn fit_meter(found: Candidate) -> Run {
  dots = 5
  lit = max(dots - found.penalty, 0)
  Run { text: "●".repeat(lit) + "·".repeat(dots - lit), style: Style { color: :green } }
}

fn status_line(state: App) {
  match state.notice {
    some(:done(text)) => ui.text(" {text}", style: Style { color: :green, bold: true })
    some(:refused(text)) => ui.text(" {text}", style: alarming)
    none => ui.label(" {key_help(state)}   Ctrl-N new parcel   Ctrl-Q quit", style: muted)
  }
}

fn key_help(state: App) -> Str {
  if state.recovery.picked is not none { return "↑↓ pick   Enter label it   Esc the form" }
  if state.is_past_the_scraps() {
    "↑ fields   ↓ candidates   Enter label it"
  } else {
    "↑↓ Tab Enter move"
  }
}

fn confirmation(state: App, parcel: Shipment) {
  others = state.recovery.candidates.size - 1
  ui.dialog(
    "confirm",
    "Write this label?",
    width: :fixed(46),
    () => ui.column(padding: (2, 0), () => {
      for line in label.label_text(parcel, state.day).lines() { ui.label(line) }

      if state.recovery.evidence.weight is some(weighed) {
        ui.label("The parcel weighs {weight_text(weighed)} kg.")
      }

      if others > 0 {
        ui.label(
          "{others.with_noun("other shipment fits", "other shipments fit")} too.",
          style: alarming,
        )
      }

      ui.label("Y write it   N go back", style: strong)
    }),
  )
}
