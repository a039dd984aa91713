// Where the form gets each day's shipments.
import time { Date }
import ./day_list
import ./shipment { Shipment, numbers_differ }

// The program makes up every list. A test can put a short one in the place of one day's, so that it
// knows each shipment there.
pub type Lists { stand_in: StandIn? }
  claim if @stand_in is some(given) { numbers_differ(given.shipments) }

data StandIn { day: Date, shipments: List<Shipment> }

pub fn Lists.all_made_up() -> Lists {
  claim every day: Date { result.for_day(day) == day_list.made_up(day) }

  Lists { stand_in: none }
}

pub fn Lists.with_stand_in(day: Date, take shipments: List<Shipment>) -> Lists {
  proved require numbers_differ(shipments)
  claim result.for_day(day) == shipments
  claim every other: Date {
    other == day or result.for_day(other) == day_list.made_up(other)
  }

  Lists { stand_in: StandIn { day, shipments } }
}

pub fn Lists.for_day(self, day: Date) -> List<Shipment> {
  claim numbers_differ(result)

  if @stand_in is some(given) and given.day == day { return given.shipments }
  day_list.made_up(day)
}
