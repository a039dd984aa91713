// What a key may do to the form, by subject. App's methods claim these rules, which never run.
part of app

// Only the arrows pick a candidate. Anything else leaves the pick as it was, or drops it.
spec fn keeps_the_picking_rule(was: App, action: Action, now: App) -> Bool {
  action is :up | :down or now.recovery.picked is none or now.recovery == was.recovery
}

spec fn keeps_the_dialog_rules(was: App, action: Action, now: App) -> Bool {
  // It opens for the pick or the only candidate, and the form is frozen while it's open.
  only_enter_opens_it = if now.dialog is not none {
    now.recovery == was.recovery
      and (now.dialog == was.dialog
        or action is :enter and now.dialog?.parcel == now.recovery.choice())
  }

  enter_does_open_it = if action is :enter and was.dialog is none and was.is_past_the_scraps() {
    now.dialog?.parcel == was.recovery.choice()
  }

  is_the_same_day = now.days.shown == was.days.shown
  stays_until_closed = if was.dialog is not none {
    (now.dialog is none) == (action is :confirm | :typed('n' | 'N') | :back or not is_the_same_day)
  }

  // The key that closes it edits no field, and keeps the pick.
  closing_edits_nothing = if was.dialog is not none and is_the_same_day {
    now.recovery == was.recovery
  }

  // So a held key leaves its message in sight.
  confirming_needs_it = if action is :confirm and was.dialog is none { now == was }

  only_enter_opens_it
    and enter_does_open_it
    and stays_until_closed
    and closing_edits_nothing
    and confirming_needs_it
}

// A label has to be confirmed, and is the one that the dialog showed, for the same day's list.
spec fn keeps_the_label_rule(was: App, action: Action?, confirmed: Shipment?, now: App) -> Bool {
  confirmed == (if action is some(:confirm) { was.dialog?.parcel } else { none })
    and if confirmed is some(parcel) {
      now.days.shown == was.days.shown and now.recovery.shipments.has(parcel) and now.dialog is none
    }
}

spec fn keeps_the_day_rules(was: App, action: Action, now: App) -> Bool {
  (starting, before, after) = (was.days.starting, was.days.shown, now.days.shown)
  was_back = starting.day_number() - before.day_number()

  // Only the two keys and a new parcel change the day. The calendar has no day before 0000-01-01.
  shows_the_right_day = match action {
    :day_before if was_back < 7 => after == (before.plus_days(-1) else before)
    :day_after if was_back > 0 => before.plus_days(1) == after
    :new_parcel if was.dialog is none => after == starting
    else => after == before
  }

  keeps_the_list = if after == before { now.recovery.shipments == was.recovery.shipments }

  // They drop the pick and close the dialog, but at either end they only say so.
  the_two_keys_do_no_more = if action is :day_before | :day_after {
    keeps_the_work(was, now)
      and if after == before {
        now.recovery == was.recovery
          and now.dialog == was.dialog
          and now.notice is some(:refused(_))
      } else {
        now.recovery.picked is none and now.dialog is none
      }
  }

  now.days.starting == starting
    and shows_the_right_day
    and keeps_the_list
    and the_two_keys_do_no_more
}

// Midnight leaves the clerk's work and pick alone, and the label in the dialog. Only a form that's
// unused moves to the new list.
spec fn keeps_the_midnight_rules(was: App, today: Date, now: App) -> Bool {
  if today.day_number() <= was.days.starting.day_number() { return now == was }

  was_unused = was.recovery.evidence == Evidence {}
    and was.typed_weight == ""
    and was.recovery.picked is none
    and was.dialog is none
    and was.days.shown == was.days.starting

  keeps_the_work(was, now)
    and now.recovery.picked == was.recovery.picked
    and now.dialog == was.dialog
    and now.days.starting == today
    and if was_unused {
      now.days.shown == today
    } else {
      now.days.shown == was.days.shown and now.recovery == was.recovery
    }
}

// Whether all that the clerk has typed and answered is as it was, and so is their place.
spec fn keeps_the_work(was: App, now: App) -> Bool {
  now.recovery.evidence == was.recovery.evidence
    and now.typed_weight == was.typed_weight
    and now.focus == was.focus
    and now.cursor == was.cursor
}

// While the form is open, each key makes its edit in the field that has the focus.
spec fn makes_its_edit(was: App, action: Action?, asked: Question?, now: App) -> Bool {
  if was.dialog is not none or was.recovery.picked is not none { return true }

  match action {
    some(:typed(key)) if edit_in(was.focus, key) is some(change) =>
      was.leads_to(change, asked, now.recovery.evidence)
    some(:change(change)) => was.leads_to(change, asked, now.recovery.evidence)
    else => true
  }
}

// Nothing else that the clerk has typed or answered is altered, until they start a new parcel.
spec fn makes_no_other_edit(was: App, action: Action?, now: App) -> Bool {
  (before, after) = (was.recovery.evidence, now.recovery.evidence)
  match action {
    // The field doesn't take this character, as a number doesn't take a space.
    some(:typed(key)) if edit_in(was.focus, key) is none => after == before
    some(:typed(_) | :pasted(_) | :change(_)) => differ_only_in(was.focus, before, after)
    some(:new_parcel) if was.dialog is none => after == Evidence {}
    else => after == before and now.typed_weight == was.typed_weight
  }
}

// The edit that a key makes in a field, if it makes any.
spec fn edit_in(field: Field, key: Char) -> Edit? {
  if key == ' ' and field is :scrap(:tracking) { none } else { edit_for(key) }
}

// Whether this edit, in the field that has the focus, leads to that evidence.
spec fn App.leads_to(self, change: Edit, asked: Question?, now: Evidence) -> Bool {
  was = @recovery.evidence
  match @focus {
    :scrap(line) => now.scraps[Int(line)] == edited(was.scraps[Int(line)], @cursor, change)
    :look_at => follows(was, asked, change, now)
    :weight => true  // Typing the weight is only tested.
  }
}

// An answer reaches only the mark that it's about, and a line only the answers about its marks.
spec fn differ_only_in(field: Field, was: Evidence, now: Evidence) -> Bool {
  match field {
    :scrap(line) => is_retyped(was, line, now)
    :weight => now.scraps == was.scraps and now.answers == was.answers
    :look_at => keeps_other_marks(was, now) and now.weight == was.weight
  }
}
