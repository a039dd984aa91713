// Editing the marks of one line.
import ./scrap { Mark }

pub type Edit = write(Mark) | toggle_doubt | erase_left | erase_right | clear | move(Motion)
pub type Motion = left | right | home | end

// The cursor is on the mark that a new one would go before.
pub data Editor { marks: List<Mark>, cursor: Size } where cursor <= marks.size

// What a typed character does, or none if no label has that character.
pub fn edit_for(typed: Char) -> Edit? {
  match typed {
    '?' => :write(:unreadable)
    '*' => :write(:gap)
    '~' => :toggle_doubt
    'a'..='z' => :write(:certain(u8(Int(typed)) - 'a' + 'A'))
    ' '..='}' => :write(:certain(u8(Int(typed))))
    else => none
  }
}

// Typing starts before a closing gap, so that a line that's half typed still fits its shipment.
pub fn Editor.new(take marks: List<Mark>) -> Editor {
  cursor = if marks.last() is some(:gap) { marks.size - 1 } else { marks.size }
  Editor { marks, cursor }
}

pub fn Editor.apply(edit self, change: Edit) {
  match change {
    :write(:gap) if @cursor > 0 and @marks[@cursor - 1] is :gap => {}
    :write(mark) => {
      @marks.insert(@cursor, mark)
      @cursor += 1
    }
    :toggle_doubt => if @cursor > 0 {
      @marks[@cursor - 1] = with_doubt_toggled(@marks[@cursor - 1])
    }
    :erase_left => if @cursor > 0 {
      @cursor -= 1
      _ = @marks.remove(@cursor)
    }
    :erase_right => if @cursor < @marks.size { _ = @marks.remove(@cursor) }
    :clear => self = Editor([:gap])
    :move(:left) => if @cursor > 0 { @cursor -= 1 }
    :move(:right) => if @cursor < @marks.size { @cursor += 1 }
    :move(:home) => @cursor = 0
    :move(:end) => @cursor = @marks.size
  }

  // An erased line means that nothing is known, and not that the label's line was blank.
  if @marks.is_empty() { self = Editor([:gap]) }
}

pub fn with_doubt_toggled(mark: Mark) -> Mark {
  match mark {
    :certain(seen) => :doubtful(seen)
    :doubtful(seen) => :certain(seen)
    :unreadable | :gap => mark
  }
}
