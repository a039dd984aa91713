// The state of the form, and what the clerk can do to it. It knows nothing about the terminal.
part app_rules

import time { Date }
import ./answers { follows, is_retyped, keeps_other_marks }
import ./days { Days }
import ./editor { Edit, Editor, edit_for, edited }
import ./evidence { Evidence, Question }
import ./lists { Lists }
import ./recovery { Recovery }
import ./shipment { Line, Shipment, parse_weight }

pub type Field = scrap(Line) | weight | look_at

pub const fields: List<Field> = [
  :scrap(:tracking),
  :scrap(:name),
  :scrap(:street),
  :scrap(:town),
  :weight,
  :look_at,
]

pub type Action =
  | typed(Char)
  | pasted(Text)
  | change(Edit)
  | next_field
  | previous_field
  // Up and down run through the fields and on into the candidates, which is how one is picked.
  | up
  | down
  | enter
  | confirm
  | back
  | new_parcel
  | day_before
  | day_after

pub type Notice = done(Text) | refused(Text)

// "Write this label?", with the shipment whose label it shows.
pub data Dialog {
  parcel: Shipment,
  // Counting these searches the list twice more, so it's done on opening, and not at every key.
  ruled_out_by_guesses: Size,
}

pub type App {
  pub readonly lists: Lists,
  pub readonly days: Days,
  pub readonly recovery: Recovery,
  pub readonly focus: Field = :scrap(:tracking),
  pub readonly cursor: Size = 0,
  pub readonly typed_weight: Text = "",
  pub readonly dialog: Dialog? = none,
  // This lasts until the next action.
  pub readonly notice: Notice? = none,
}
  claim if @dialog is some(open) { @recovery.shipments.has(open.parcel) }
  // The dialog is for the pick or the only candidate, and the form is frozen while it's open.
  claim if @dialog is some(open) { @recovery.choice() == open.parcel }
  claim if @dialog is some(open) {
    open.ruled_out_by_guesses == @recovery.evidence.ruled_out_by_guesses(@recovery.shipments)
  }
  claim if @focus is :scrap(line) { @cursor <= @recovery.evidence.scraps[Int(line)].size }
  claim @recovery.evidence.weight == parse_weight(@typed_weight)
  // The list that's searched is the shown day's.
  claim @recovery.shipments == @lists.for_day(@days.shown)
  claim every method { @lists == old @lists }

// A blank form, on this starting day.
pub fn App.new(day: Date, take lists: Lists) -> App {
  claim result.lists == lists and result.days.starting == day and result.days.shown == day
  claim result.recovery.evidence == Evidence {}
  claim result.recovery.picked is none and result.dialog is none

  recovery = Recovery(lists.for_day(day))
  App { lists, days: Days(day), recovery }
}

// Handles a key that's pressed on this date. Even one that has no action brings the new day.
// Returns the shipment to write a label for, if the clerk has just confirmed one.
pub fn App.press(edit self, action: Action?, today: Date) -> Shipment? {
  // The starting day follows the date, and never moves back.
  claim @days.starting.day_number() == max((old @days.starting).day_number(), today.day_number())

  // These are about the form that the clerk saw, whatever the date.
  claim keeps_the_label_rule(old self, action, result, self)
  claim makes_its_edit(old self, action, (old @recovery).question(), self)
  claim makes_no_other_edit(old self, action, self)

  // The other rules are about the form once it has followed the date, so `apply` claims them.
  claim before App.apply(_, applied, _) { action == applied }

  // A new day's list may ask another question, and an answer is for the one that was on the screen.
  asked = @recovery.question()
  @follow_the_date(today)
  @apply(try action, asked)
}

fn App.follow_the_date(edit self, today: Date) {
  claim keeps_the_midnight_rules(old self, today, self)

  if today <= @days.starting { return }
  if @is_unused() { @show(Days(today)) } else { @days.move_start_to(today) }
}

// Whether nothing is typed, answered or picked, and the starting day's list is shown.
fn App.is_unused(self) -> Bool {
  @recovery.evidence == Evidence {}
    and @typed_weight.is_empty()
    and @recovery.picked is none
    and @dialog is none
    and @days.shown == @days.starting
}

fn App.apply(edit self, action: Action, asked: Question?) -> Shipment? {
  claim keeps_the_picking_rule(old self, action, self)
  claim keeps_the_dialog_rules(old self, action, self)
  claim keeps_the_day_rules(old self, action, self)

  if action is :confirm and @dialog is none { return none }

  @notice = none
  if @dialog is not none and action is not (:day_before | :day_after) {
    return @apply_in_dialog(action)
  }

  match action {
    :typed(key) => @type_keys([key], asked)
    :pasted(text) => @type_keys(text.char_list(), asked)
    :change(change) => @change_field([change], asked)
    :next_field => @move_focus(1)
    :previous_field => @move_focus(-1)
    :up => @move_up()
    :down => @move_down()
    :enter => @enter()
    :confirm => {}
    :back => @recovery.pick(none)
    :new_parcel => self = App(@days.starting, @lists)
    :day_before => @change_day(@days.earlier(), at_the_end: "That's the earliest list.")
    :day_after => @change_day(@days.later(), at_the_end: "That's the latest list.")
  }

  none
}

pub fn App.label_was_written(edit self, file: Str) {
  claim @recovery.picked is none and @dialog is none and @recovery.evidence == Evidence {}
  claim @days.shown == old @days.starting and @days.starting == old @days.starting

  self = App(@days.starting, @lists)
  @notice = :done("Wrote {file}. Ready for the next parcel.")
}

fn App.change_day(edit self, next: Days?, at_the_end: Str) {
  if next is some(reached) { @show(reached) } else { @refuse(at_the_end) }
}

// The pick is dropped and the dialog closed, since they're for a shipment on the other list.
fn App.show(edit self, days: Days) {
  searched = Recovery(@lists.for_day(days.shown), @recovery.evidence)
  (@days, @recovery, @dialog) = (days, searched, none)
}

fn App.apply_in_dialog(edit self, action: Action) -> Shipment? {
  match action {
    :confirm => return (try @dialog.take()).parcel
    :typed('y' | 'Y') => @refuse("Press Ctrl-Y to write the label.")
    :typed('n' | 'N') | :back => @dialog = none
    else => {}
  }

  none
}

// Whether Enter opens the dialog. Earlier in the form it goes to the next field.
pub fn App.is_past_the_scraps(self) -> Bool {
  @recovery.picked is not none or @focus is :weight | :look_at
}

fn App.enter(edit self) {
  proved require @dialog is none

  if not @is_past_the_scraps() { return @move_focus(1) }

  if @recovery.choice() is some(parcel) {
    ruled_out_by_guesses = @recovery.evidence.ruled_out_by_guesses(@recovery.shipments)
    @dialog = Dialog { parcel, ruled_out_by_guesses }
  } else if @recovery.candidates.is_empty() {
    @refuse("No listed shipment fits, so there's no label to write.")
  } else {
    @focus = :look_at
    @refuse("Several candidates remain. Add what you can see, or pick one with ↓.")
  }
}

// A paste is taken whole or not at all, since a dropped character would shift the ones after it.
fn App.type_keys(edit self, keys: [Char], asked: Question?) {
  proved require @dialog is none
  claim differ_only_in(old @focus, old @recovery.evidence, @recovery.evidence)
  claim @recovery.picked is none or identical(@recovery, old @recovery)
  claim if old @recovery.picked is none
      and keys is [key]
      and edit_in(old @focus, key) is some(change) {
    (old self).leads_to(change, asked, @recovery.evidence)
  }

  claim if keys is [key] and edit_in(old @focus, key) is none {
    @recovery.evidence == old @recovery.evidence
  }

  var changes = List<Edit>()
  for at, typed in keys {
    invariant changes == keys[..at].filter_map(key => edit_in(@focus, key))

    // A tracking number is often written in groups.
    if typed == ' ' and @focus is :scrap(:tracking) { continue }
    changes.push(
      edit_for(typed) else return @refuse(
        "Labels are printed in plain ASCII. Type ? for a character that you can't read."
      )
    )
  }

  @change_field(changes, asked)
}

fn App.change_field(edit self, changes: [Edit], asked: Question?) {
  proved require @dialog is none
  claim differ_only_in(old @focus, old @recovery.evidence, @recovery.evidence)
  claim @recovery.picked is none or identical(@recovery, old @recovery)
  claim if changes.is_empty() { @recovery.evidence == old @recovery.evidence }
  claim if old @recovery.picked is none and changes is [change] {
    (old self).leads_to(change, asked, @recovery.evidence)
  }

  if @recovery.picked is not none { return @refuse("Press Esc to go back to the form.") }

  match @focus {
    :scrap(line) => @change_scrap(line, changes)
    :weight => @change_weight(changes)
    :look_at => {
      [change] = changes else return @refuse("Answer one position at a time.")
      @change_answers(change, asked)
    }
  }
}

fn App.change_scrap(edit self, line: Line, changes: [Edit]) {
  proved require @dialog is none, @focus == :scrap(line)

  var revised = @recovery.evidence
  var line_editor = Editor { marks: revised.scraps[Int(line)], cursor: @cursor }
  for at, change in changes {
    // The claims follow a single edit. The rest of a paste is only tested.
    invariant if at == 0 {
      line_editor.marks == revised.scraps[Int(line)] and line_editor.cursor == @cursor
    }

    line_editor.apply(change)
  }

  @cursor = line_editor.cursor
  answers.retype(edit revised, line, line_editor.marks)
  @recovery.revise(revised)
}

fn App.change_weight(edit self, changes: [Edit]) {
  proved require @dialog is none

  var weight = @typed_weight
  for change in changes {
    match change {
      :write(:certain(key)) if key is '0'..='9' | '.' => weight.push(key)
      :write(:certain(',')) => weight.push('.')
      :write(_) | :toggle_doubt => return @refuse("Type the weight in kilograms, as in 1.25.")
      :erase_left => _ = weight.pop()
      :clear => weight.clear()
      :erase_right | :move(_) => {}
    }
  }

  @recovery.revise(Evidence { ..@recovery.evidence, weight: parse_weight(weight) })
  @typed_weight = weight
}

// A mark that's written here answers the question that was asked.
fn App.change_answers(edit self, change: Edit, asked: Question?) {
  proved require @dialog is none

  if change is :write(_) and asked is none { return @refuse("There's no position to look at.") }

  var revised = @recovery.evidence
  answers.apply(edit revised, asked, change)
  @recovery.revise(revised)
}

fn App.move_up(edit self) {
  proved require @dialog is none

  if @recovery.picked is some(rank) {
    @recovery.pick(Size.of(rank - 1))
  } else if @focus != fields[0] {
    @move_focus(-1)
  }
}

fn App.move_down(edit self) {
  proved require @dialog is none

  if @recovery.picked is none and @focus != fields[fields.size - 1] { return @move_focus(1) }

  below = if @recovery.picked is some(rank) { rank + 1 } else { 0 }
  if below < @recovery.candidates.size { @recovery.pick(below) }
}

fn App.move_focus(edit self, steps: Int) {
  proved require @dialog is none

  @recovery.pick(none)
  position = fields.find(@focus) else panic("every field is in `fields`")
  @focus = fields[(position + steps).floor_mod(fields.size)]
  if @focus is :scrap(line) {
    @cursor = Editor(@recovery.evidence.scraps[Int(line)]).cursor
  }
}

pub fn App.refuse(edit self, reason: Str) { @notice = :refused(reason) }
