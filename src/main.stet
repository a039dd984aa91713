// torn-label [--day DATE] [--labels FOLDER]
//
// The recovery desk's form, on the whole terminal.
import cli
import io
import screen_io { ScreenIo }
import system
import terminal
import time { Date }
import zone { Zone }
import extra/term_ui as ui
import ./app { App }
import ./label
import ./lists { Lists }
import ./shipment { Shipment }
import ./view

// Finds a parcel's shipment from the scraps of its label.
data Options {
  day: Date?,         // use this day's shipment list, and not today's
  labels: cli.File?,  // write the labels here, and not in ./labels
}

Options is cli.Cli { day as "--day DATE", labels as "--labels FOLDER" }

claim never uses files except [label.write, local_zone]
claim never uses label.write except [serve_clerk]
claim never uses App.label_was_written except [serve_clerk]

// How long the program has to finish after a signal such as SIGTERM.
const time_to_stop = 5s

fn local_zone() -> Zone {
  claim never uses files except [files.read]

  zone.local(system.time_zone())
}

// Where the starting day comes from: --day, or the date in a time zone.
type Calendar = fixed(Date) | local(Zone)

fn Calendar.new(given: Date?) -> Calendar {
  if given is some(day) { :fixed(day) } else { :local(local_zone()) }
}

fn Calendar.today(self) -> Date {
  claim if self is :fixed(day) { result == day }

  match self {
    :fixed(day) => day
    :local(here) => here.to_local(Clock.now()).date
  }
}

// The form is only cleared once the label is saved, so the clerk can try again.
fn write_label(edit state: App, folder: Path, parcel: Shipment) {
  // The label is dated and named for the day whose list its shipment is on.
  proved require state.recovery.shipments.has(parcel)
  claim before label.write(_, labelled, day) {
    labelled == parcel and day == (old state).days.shown
  }

  // If it isn't written, the day stays, with the rest of the form.
  claim if App.label_was_written never called {
    state.days.shown == (old state).days.shown and state.recovery == (old state).recovery
  }

  outcome = label.write(folder, parcel, state.days.shown) catch e {
    return state.refuse("Can't write the label: {e.unquoted()}")
  }

  file = label.file_for(folder, parcel, state.days.shown).display()
  match outcome {
    :written => state.label_was_written(file)
    :already_there => state.refuse("Not written: this shipment already has a label, in {file}.")
  }
}

fn serve_clerk(edit state: App, calendar: Calendar, folder: Path) {
  // A label is only written for the shipment that the form has just returned as confirmed.
  claim before label.write(_, parcel, _) { view.show returned some(parcel) }

  // Confirming always tries to write one, and the clerk is only told that it's written if it is.
  claim after view.show(_, _) returned some(_) { label.write called }
  claim before App.label_was_written(_, _) { label.write returned :written }

  if view.show(edit state, calendar.today()) is some(parcel) {
    write_label(edit state, folder, parcel)
  }
}

fn run_on_screen(edit state: App, calendar: Calendar, folder: Path) -> ui.Ending {
  // A clerk is never shown a list that a test made.
  proved require state.lists == Lists.all_made_up()

  options = ui.Options { uses_mouse: false, uses_alt: false }
  (ending, received) = terminal.full_screen(time_to_stop, screen => with ScreenIo = screen.io() {
    ui.run(edit state, options, (edit draft, edit provider) => with ui.View = edit provider {
      serve_clerk(edit draft, calendar, folder)
    })
  })

  // If a signal stopped the program, it exits by that signal once main has returned.
  if received is some(signal) { Signals.exit_with_signal(signal) }
  ending
}

fn main() -> u8 {
  options = cli.read<Options>("torn-label") catch e { return cli.report(e) }
  calendar = Calendar(options.day) catch e {
    return io.report(2, "torn-label: can't tell today's date, so give one with --day: {e}")
  }

  var state = App(calendar.today(), Lists.all_made_up())
  folder: Path = options.labels?.path() else "labels"
  ending = run_on_screen(edit state, calendar, folder) catch e {
    return io.report(1, "torn-label: can't use the terminal: {e}")
  }

  match ending {
    :quit => 0
    :interrupted => 130  // as a shell reports Ctrl-C
  }
}
