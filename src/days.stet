// Which day's list the form shows, and which others it can reach.
import time { Date }

const max_days_back = 7

pub type Days {
  // Each new parcel begins on this day, which moves forward at midnight.
  pub readonly starting: Date,
  // The day whose list is shown and searched.
  pub readonly shown: Date,
}
  claim @shown.day_number() <= @starting.day_number()

pub fn Days.new(starting: Date) -> Days { Days { starting, shown: starting } }

pub fn Days.back(self) -> Int { @starting.day_number() - @shown.day_number() }

// With the day before shown, or none if that's out of reach.
pub fn Days.earlier(self) -> Days? {
  if @back() >= max_days_back { return none }
  Days { ..self, shown: try @shown.plus_days(-1) }
}

// Midnight can leave the form further back than `earlier` reaches, and it can still come forward.
pub fn Days.later(self) -> Days? {
  if @back() == 0 { return none }
  Days { ..self, shown: try @shown.plus_days(1) }
}

// The same day stays shown, and is now further back.
pub fn Days.move_start_to(edit self, today: Date) {
  proved require @starting.day_number() <= today.day_number()

  @starting = today
}
