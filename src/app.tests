import random { Rng }
import ./day_list
import ./samples { four_shipments, thursday }

// A blank form for 2027-01-07, with the list of four shipments.
pub fn short_form() -> App {
  App(thursday, Lists.with_stand_in(thursday, four_shipments()))
}

// The same, with the day's whole list.
pub fn full_form() -> App { App(thursday, Lists.all_made_up()) }

// Presses a key, with no midnight since the last one.
pub fn act(edit state: App, action: Action) -> Shipment? {
  state.press(action, state.days.starting)
}

pub fn go_to(edit state: App, field: Field) {
  while state.focus != field { _ = act(edit state, :next_field) }
}

// Few keys, so that random ones often fit a shipment and reach the dialog.
table Press  | action: Action {
  letter     | :typed('b')
  digit      | :typed('3')
  yes        | :typed('y')
  confirm    | :confirm
  unreadable | :typed('?')
  gap        | :typed('*')
  doubt      | :typed('~')
  erase      | :change(:erase_left)
  delete     | :change(:erase_right)
  left       | :change(:move(:left))
  previous   | :previous_field
  up         | :up
  down       | :down
  enter      | :enter
  back       | :back
  new_parcel | :new_parcel
  day_before | :day_before
  day_after  | :day_after
}

test "without the arrows, a label is only ever for the last candidate" (presses: List<Press>) {
  var state = short_form()
  _ = act(edit state, :previous_field)
  for press in presses.filter(press => press is not (:up | :down)) + [:enter, :confirm] {
    if act(edit state, press.action) is some(parcel) {
      expect state.recovery.candidates.map(found => found.shipment) == [parcel]
    }

    expect state.recovery.picked is none
  }
}

test "any actions keep the cursor in its line, and the weight as it's typed" (
  actions: List<Action>,
) {
  var state = short_form()
  for action in actions {
    _ = act(edit state, action)
    expect state.recovery.evidence.weight == parse_weight(state.typed_weight)
    if state.focus is :scrap(line) {
      expect state.cursor <= state.recovery.evidence.scraps[Int(line)].size
    }
  }
}

test "a held Ctrl-Y writes one label" {
  var state = short_form()
  presses: List<Press> = [:previous, :digit, :enter, :confirm, :confirm, :confirm]
  expect presses.filter_map(press => act(edit state, press.action)) == [four_shipments()[1]]
}

fn dialog_for_anna_hill() -> App {
  var state = short_form()
  for press in [Press.previous, :digit, :enter] { _ = act(edit state, press.action) }

  state
}

test "no character confirms, and only N declines, in either case" {
  opened = dialog_for_anna_hill()
  for key in List.filled_by(256, byte => Char(u8(byte))) {
    var state = copy opened
    expect act(edit state, :typed(key)) is none
    expect (state.dialog is none) == (key is 'n' | 'N')
    expect state.recovery == opened.recovery
  }
}

// Each kind of character that a line takes.
table Keystroke | character: Char {
  small         | 'b'
  capital       | 'R'
  digit         | '8'
  space         | ' '
  comma         | ','
  unreadable    | '?'
  gap           | '*'
  doubt         | '~'
}

test "a paste into a line does what typing it would" (line: Line, strokes: List<Keystroke>) {
  var typing = short_form()
  go_to(edit typing, :scrap(line))

  var pasting = copy typing
  for stroke in strokes { _ = act(edit typing, :typed(stroke.character)) }

  _ = act(edit pasting, :pasted(strokes.map(stroke => "{stroke.character}").join("")))
  expect pasting == typing
}

fn typed(keys: Str) -> List<Action> { keys.char_list().map(key => Action.typed(key)) }

fn after_actions(field: Field, actions: [Action]) -> App {
  var state = short_form()
  go_to(edit state, field)
  for action in actions { _ = act(edit state, action) }

  state
}

fn grams_after(actions: [Action]) -> Int? {
  after_actions(:weight, actions).recovery.evidence.weight
}

test "a weight's decimals follow a point or a comma, whether it's typed or pasted" {
  weight = each("1.25", "1,25", "1,2500")
  expect grams_after(typed(weight)) == 1250 and grams_after([:pasted(weight)]) == 1250
  expect grams_after(typed("98765,043")) == 98_765_043
  expect grams_after(typed(each("1,250.5", "1,2,5", "1,2501"))) is none
}

test "a weight's last character can be erased, or all of it" {
  expect grams_after(typed("1,25") + [:change(:erase_left)]) == 1200
  expect grams_after(typed("1,25") + [:change(:clear)] + typed("3")) == 3000
}

test "a paste that isn't all a weight is refused whole" {
  state = after_actions(:weight, [:pasted(each("1 25", "1?5", "12~5", "125g", "-1"))])
  expect state.typed_weight == "" and state.notice is some(:refused(_))
}

// All that the clerk has put in the form, and where they are in it.
fn App.clerks_work(self) -> (Evidence, Text, Field, Size) {
  (@recovery.evidence, @typed_weight, @focus, @cursor)
}

// Single presses seldom reach the earliest list or a label, so some come in runs.
fn random_presses(edit rng: Rng) -> List<Press> {
  match rng.below(12) {
    0 => List.filled(rng.between(1, 8), Press.day_before)
    1 => List.filled(fields.size, Press.down) + [:enter]
    2 => [:enter, :confirm]
    else => [Press.all[rng.below(Press.all.size)]]
  }
}

test "whatever is pressed, the form searches the day that the keys lead to, and keeps the work" {
  set_time_limit(120s)
  week = Date { year: 2026, month: 12, day: 31 }.through(thursday)
  lists = week.map(day_list.made_up)
  var rng = random.new(4), state = full_form(), shown = 7
  var visited = Set<Int>(), late_labels = 0
  for _ in 0..300 {
    for press in random_presses(edit rng) {
      (work, was_open) = (state.clerks_work(), state.dialog is not none)
      if act(edit state, press.action) is some(parcel) {
        expect state.days.shown == week[shown] and lists[shown].has(parcel)
        if shown < 7 { late_labels += 1 }
        state.label_was_written("its file")
        shown = 7
      }

      match press {
        :day_before => shown = max(shown - 1, 0)
        :day_after => shown = min(shown + 1, 7)
        :new_parcel if not was_open => shown = 7
        else => {}
      }

      visited.add(shown)
      if press is :day_before | :day_after { expect state.clerks_work() == work }
      expect state.days.shown == week[shown] and state.days.back() == 7 - shown

      var afresh = Recovery(lists[shown])
      afresh.revise(state.recovery.evidence)
      afresh.pick(state.recovery.picked)
      expect state.recovery == afresh
    }
  }

  expect visited.size == 8 and late_labels > 0
}
