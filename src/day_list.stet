// Makes up a day's shipments. The date is the seed, so every desk has the same list.
import random { Rng }
import time { Date }
import ./shipment { Grams, Shipment, numbers_differ }
import ./tracking { Digit, Letter, Serial, Tracking, value_of }

const shipments_per_day = 300
const largest_batch = 12

// The names come in confusable pairs, as they do on a real day.
const first_names: List<Text> = [
  "ADA", "AMIR", "ANNA", "BEN", "CARL", "CARA", "DAN", "EMMA", "ERIN", "IAN", "IVAN", "JOAN",
  "JOHN", "LEAH", "LENA", "MARIA", "MARK", "NOAH", "OMAR", "PRIYA", "ROSA", "RUTH", "SAM", "SARA",
  "WEI",
]

const surnames: List<Text> = [
  "BAKER", "BARKER", "CHAN", "CHEN", "COLE", "DAVIES", "DAVIS", "EVANS", "FOSTER", "GOLD", "HALL",
  "HILL", "JOHNSON", "JOHNSTON", "KHAN", "MILLER", "MORRIS", "NORRIS", "NOVAK", "OKAFOR", "PARKER",
  "PATEL", "SINGH", "WATSON", "WILSON",
]

const streets: List<Text> = [
  "ASH GROVE", "BRIDGE ST", "CHAPEL LANE", "CHURCH LANE", "CHURCH ST", "DOCK ROAD", "ELM GROVE",
  "HIGH ST", "HILL ROAD", "MILL LANE", "MILL ROAD", "OAK AVENUE", "PARK AVENUE", "PARK ROAD",
  "QUAY ST", "RIDGE WAY", "ROCK ROAD", "STATION ROAD",
]

const towns: List<Text> = [
  "1038 ASHCOMBE", "1088 ASHCOMBE", "2150 BRAYFORD", "2760 GRAYFORD", "3305 DUNMERE",
  "3806 DUNMOOR", "4417 EASTWICK", "4911 WESTWICK", "5062 MARLBY", "6052 NARLEY", "7124 OSTHAVEN",
  "8593 PENHOLT",
]

const services: [[Letter; 2]; 6] = [
  ['R', 'B'],
  ['R', 'R'],
  ['C', 'P'],
  ['C', 'B'],
  ['E', 'E'],
  ['L', 'Z'],
]

const countries: [[Letter; 2]; 5] = [['G', 'B'], ['G', 'R'], ['D', 'E'], ['B', 'E'], ['S', 'E']]

// A sender's parcels leave together, with consecutive serials and similar weights. That's what
// makes a scrap of a tracking number ambiguous.
data Batch { service: [Letter; 2], country: [Letter; 2], first_serial: Int, usual_weight: Int }

pub fn made_up(day: Date) -> List<Shipment> {
  claim numbers_differ(result)

  var rng = random.new(day.day_number()), shipments = List<Shipment>(), used_blocks = Set<Int>()
  while shipments.size < shipments_per_day {
    invariant numbers_differ(shipments)
    invariant every listed in shipments { used_blocks.has(listed.tracking.serial_value() / 1000) }

    // Each batch stays inside a block of a thousand serials of its own, so no number is repeated.
    block = rng.below(100_000)
    if used_blocks.has(block) { continue }
    used_blocks.add(block)

    batch = Batch {
      service: services[rng.below(services.size)],
      country: countries[rng.below(countries.size)],
      first_serial: block * 1000 + rng.below(1000 - largest_batch),
      usual_weight: rng.between(200, 600) << rng.below(6),
    }

    size = min(rng.between(1, largest_batch), shipments_per_day - shipments.size)
    for index in 0..size {
      invariant numbers_differ(shipments)
      invariant every listed in shipments {
        serial = listed.tracking.serial_value()
        used_blocks.has(serial / 1000)
          and (serial / 1000 != block or serial < batch.first_serial + index)
      }

      shipments.push(shipment_in(batch, index, edit rng))
    }
  }

  shipments
}

fn shipment_in(batch: Batch, index: Int, edit rng: Rng) -> Shipment {
  require 0 <= batch.first_serial + index < 100_000_000
  claim result.tracking.serial_value() == batch.first_serial + index

  Shipment {
    tracking: Tracking(batch.service, digits_of(batch.first_serial + index), batch.country),
    name: "{one_of(first_names, edit rng)} {one_of(surnames, edit rng)}",
    street: "{rng.between(1, 180)} {one_of(streets, edit rng)}",
    town: one_of(towns, edit rng),
    weight: Grams(batch.usual_weight * rng.between(80, 120) / 100),
  }
}

fn one_of(choices: [Text], edit rng: Rng) -> Text { choices[rng.below(choices.size)] }

fn digits_of(number: Int) -> Serial {
  require 0 <= number < 100_000_000
  claim value_of(result) == number

  var serial: Serial = [0; 8], rest = number
  for at in reverse 0..8 {
    serial[at] = Digit(rest % 10)
    rest /= 10
  }

  serial
}
