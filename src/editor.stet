// Editing the marks of one line.
import ./mark { Mark }

pub type Edit = write(Mark) | toggle_doubt | erase_left | erase_right | clear | move(Motion)
pub type Motion = left | right | home | end

// The cursor is on the mark that a new one would go before.
pub data Editor { marks: List<Mark>, cursor: Size } where cursor <= marks.size

// The character that a key stands for. It's none for the three keys that mark damage, and for any
// that's not printable ASCII.
pub spec fn character_for(key: Char) -> u8? {
  code = Int(key)
  if code < 32 or code > 126 or key is '?' | '*' | '~' { return none }
  u8(if key is 'a'..='z' { code - 32 } else { code })
}

// What a typed character does, or none if no label has that character.
pub fn edit_for(typed: Char) -> Edit? {
  claim result == match typed {
    '?' => some(Edit.write(:unreadable))
    '*' => some(Edit.write(:gap))
    '~' => some(Edit.toggle_doubt)
    else => character_for(typed).map(seen => Edit.write(:certain(seen)))
  }

  match typed {
    '?' => :write(:unreadable)
    '*' => :write(:gap)
    '~' => :toggle_doubt
    'a'..='z' => :write(:certain(u8(Int(typed)) - 'a' + 'A'))
    ' '..='}' => :write(:certain(u8(Int(typed))))
    else => none
  }
}

// Typing starts before a closing gap, so that a line that's half typed still fits its shipment.
pub fn Editor.new(take marks: List<Mark>) -> Editor {
  claim result.marks == marks

  cursor = if marks.last() is some(:gap) { marks.size - 1 } else { marks.size }
  Editor { marks, cursor }
}

// The marks after a change at the cursor. None but the one beside the cursor is lost or altered,
// unless the whole line is cleared.
pub spec fn edited(marks: [Mark], cursor: Int, change: Edit) -> [Mark] {
  require 0 <= cursor <= marks.size

  (before, after) = (marks[..cursor], marks[cursor..])
  left = match change {
    :write(:gap) if before.last() is some(:gap) => marks
    :write(mark) => before + [mark] + after
    :toggle_doubt => match before.last() {
      some(:certain(seen)) => marks.with_item_at(cursor - 1, :doubtful(seen))
      some(:doubtful(seen)) => marks.with_item_at(cursor - 1, :certain(seen))
      else => marks
    }
    :erase_left => if before.is_empty() { marks } else { marks.without(cursor - 1) }
    :erase_right => if after.is_empty() { marks } else { marks.without(cursor) }
    :clear => []
    :move(_) => marks
  }

  if left.is_empty() { [:gap] } else { left }
}

pub fn Editor.apply(edit self, change: Edit) {
  claim @marks == edited(old @marks, old @cursor, change)

  // Characters go into the line in the order that they're typed.
  claim if change is :write(:certain(_) | :unreadable) { @cursor == old @cursor + 1 }

  match change {
    :write(:gap) if @cursor > 0 and @marks[@cursor - 1] is :gap => {}
    :write(mark) => {
      @marks.insert(@cursor, mark)
      @cursor += 1
    }
    :toggle_doubt => if @cursor > 0 {
      @marks[@cursor - 1] = with_doubt_toggled(@marks[@cursor - 1])
    }
    :erase_left => if @cursor > 0 {
      @cursor -= 1
      _ = @marks.remove(@cursor)
    }
    :erase_right => if @cursor < @marks.size { _ = @marks.remove(@cursor) }
    :clear => self = Editor([:gap])
    :move(:left) => if @cursor > 0 { @cursor -= 1 }
    :move(:right) => if @cursor < @marks.size { @cursor += 1 }
    :move(:home) => @cursor = 0
    :move(:end) => @cursor = @marks.size
  }

  // An erased line means that nothing is known, and not that the label's line was blank.
  if @marks.is_empty() { self = Editor([:gap]) }
}

pub fn with_doubt_toggled(mark: Mark) -> Mark {
  match mark {
    :certain(seen) => :doubtful(seen)
    :doubtful(seen) => :certain(seen)
    :unreadable | :gap => mark
  }
}
