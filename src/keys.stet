// What each key does.
import extra/tui { Event }
import ./app { Action }

pub fn action_for(event: Event) -> Action? {
  // Only a character's own key types it.
  claim every key: Char {
    (result == :typed(key)) == (event == :key(:char(key), :plain))
  }

  // Only the arrows can pick a candidate, and only Enter can open the dialog.
  claim (result is some(:up | :down)) == (event is :key(:up | :down, _))
  claim (result is some(:enter)) == (event is :key(:enter, _))

  // Page Up goes back a day, and Page Down forward.
  claim (result is some(:day_before)) == (event is :key(:page_up, _))
  claim (result is some(:day_after)) == (event is :key(:page_down, _))

  // Only Ctrl-Y confirms a label, since a terminal may send a paste as plain keys.
  claim (result is some(:confirm)) == (event is :key(:char('y'), :ctrl))

  match event {
    :key(:char(typed), :plain) => :typed(typed)
    :paste(text) => :pasted(text.trim_chars(line_breaks))
    // Some terminals send Backspace as Ctrl-H.
    :key(:backspace, _) | :key(:char('h'), :ctrl) => :change(:erase_left)
    :key(:delete, _) => :change(:erase_right)
    :key(:char('u'), :ctrl) => :change(:clear)
    :key(:left, _) => :change(:move(:left))
    :key(:right, _) => :change(:move(:right))
    :key(:home, _) => :change(:move(:home))
    :key(:end, _) => :change(:move(:end))
    :key(:tab, :plain) => :next_field
    :key(:tab, :shift) => :previous_field
    :key(:up, _) => :up
    :key(:down, _) => :down
    :key(:page_up, _) => :day_before
    :key(:page_down, _) => :day_after
    :key(:enter, _) => :enter
    :key(:char('y'), :ctrl) => :confirm
    :key(:escape, _) => :back
    :key(:char('n'), :ctrl) => :new_parcel
    else => none
  }
}

const line_breaks = ascii_set("\r\n")
