// The state of the form, and what the clerk can do to it. It knows nothing about the terminal.
import time { Date }
import ./editor { Edit, Editor, edit_for }
import ./evidence { Evidence }
import ./recovery { Recovery }
import ./shipment { Line, Shipment, parse_weight }

pub type Field = scrap(Line) | weight

pub const fields: List<Field> = [
  :scrap(:tracking),
  :scrap(:name),
  :scrap(:street),
  :scrap(:town),
  :weight,
]

pub type Action =
  // A key, or a paste.
  | typed(Text)
  | change(Edit)
  | next_field
  | previous_field
  | new_parcel

pub type Notice = done(Text) | refused(Text)

pub type App {
  pub readonly day: Date,
  pub readonly recovery: Recovery,
  pub readonly focus: Field = :scrap(:tracking),
  pub readonly cursor: Size = 0,
  pub readonly typed_weight: Text = "",
  // This lasts until the next action.
  pub readonly notice: Notice? = none,
}

pub fn App.new(day: Date, take shipments: List<Shipment>) -> App {
  App { day, recovery: Recovery(shipments) }
}

pub fn App.apply(edit self, action: Action) {
  @notice = none
  match action {
    :typed(text) => @type_text(text)
    :change(change) => @change_field([change])
    :next_field => @move_focus(1)
    :previous_field => @move_focus(-1)
    :new_parcel => self = App(@day, @recovery.shipments)
  }
}

// A paste is taken whole or not at all, since a dropped character would shift the ones after it.
fn App.type_text(edit self, text: Str) {
  var changes = List<Edit>()
  for typed in text.chars {
    // A tracking number is often written in groups.
    if typed == ' ' and @focus is :scrap(:tracking) { continue }
    changes.push(
      edit_for(typed) else return @refuse(
        "Labels are printed in plain ASCII. Type ? for a character that you can't read."
      )
    )
  }

  @change_field(changes)
}

fn App.change_field(edit self, changes: [Edit]) {
  match @focus {
    :scrap(line) => @change_scrap(line, changes)
    :weight => @change_weight(changes)
  }
}

fn App.change_scrap(edit self, line: Line, changes: [Edit]) {
  var revised = @recovery.evidence
  var line_editor = Editor { marks: revised.scraps[Int(line)], cursor: @cursor }
  for change in changes { line_editor.apply(change) }

  @cursor = line_editor.cursor
  revised.scraps[Int(line)] = line_editor.marks
  @recovery.revise(revised)
}

fn App.change_weight(edit self, changes: [Edit]) {
  var weight = @typed_weight
  for change in changes {
    match change {
      :write(:certain(key)) if key is '0'..='9' | '.' => weight.push(key)
      :write(:certain(',')) => weight.push('.')
      :write(_) | :toggle_doubt => return @refuse("Type the weight in kilograms, as in 1.25.")
      :erase_left => _ = weight.pop()
      :clear => weight.clear()
      :erase_right | :move(_) => {}
    }
  }

  @recovery.revise(Evidence { ..@recovery.evidence, weight: parse_weight(weight) })
  @typed_weight = weight
}

fn App.move_focus(edit self, steps: Int) {
  position = fields.find(@focus) else panic("every field is in `fields`")
  @focus = fields[(position + steps).floor_mod(fields.size)]
  if @focus is :scrap(line) {
    @cursor = Editor(@recovery.evidence.scraps[Int(line)]).cursor
  }
}

fn App.refuse(edit self, reason: Str) { @notice = :refused(reason) }
