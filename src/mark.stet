// What the clerk types for one piece of a line, and which printed characters it can stand for.
import ./look_alikes

pub type Mark =
  | certain(u8)
  | doubtful(u8)
  // Exactly one character.
  | unreadable
  // Any number of characters, or none.
  | gap

// How unlikely a reading is. It's 0 if nothing speaks against it, and each point makes it about a
// quarter as likely.
pub type Penalty = Int where it >= 0

pub spec fn allows(mark: Mark, printed: u8) -> Bool {
  match mark {
    :certain(seen) => printed == seen
    :doubtful(seen) => printed == seen or look_alikes.distance(seen, printed) is not none
    :unreadable | :gap => true
  }
}

pub spec fn shows_a_blank(mark: Mark) -> Bool { mark is :certain(' ') | :doubtful(' ') }

// The penalty for reading a printed character as this mark, or none if the mark rules it out.
pub fn Mark.penalty(self, printed: u8) -> Penalty? {
  claim (result is not none) == allows(self, printed)

  match self {
    :certain(seen) => if printed == seen { 0 } else { none }
    :doubtful(seen) => Int(try look_alikes.distance(seen, printed))
    :unreadable | :gap => 0
  }
}

// A blank has no look-alikes, so it's the same blank whether or not it's doubted.
pub fn Mark.is_blank(self) -> Bool {
  claim result == shows_a_blank(self)

  self is :certain(seen) | :doubtful(seen) and seen == ' '
}

// Whether it's a `?` or has a `~`, which a blank may have too.
pub fn Mark.is_unsure(self) -> Bool { self is :unreadable | :doubtful(_) }

// Whether it stands for one character, and may be any of several.
pub fn Mark.is_smudge(self) -> Bool { @is_unsure() and not @is_blank() }

// What's left of a mark if it's a guess that may be quite wrong.
pub fn Mark.without_a_guess(self) -> Mark {
  claim result == if self is :doubtful(_) and not shows_a_blank(self) { :unreadable } else { self }

  if @is_smudge() { :unreadable } else { self }
}

// Whether the mark may stand for the blank paper beside a line.
pub fn Mark.fits_a_margin(self) -> Bool { self is :gap or @is_blank() }
