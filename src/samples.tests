// The day, the parcels and the marks that the tests share.
import time { Date }
import ./evidence { Answer, Evidence, Question, TypedMark }
import ./mark { Mark }
import ./shipment { Grams, Line, Shipment, Spot }
import ./tracking { Digit, Tracking }

pub const thursday = Date { year: 2027, month: 1, day: 7 }

// The number of Cara Hall's parcel, which is on the list for the day before.
pub const late_parcel = "EE468320919SE"

// Their numbers are RB123456785GB, RB123456737GB, RB123456745GB and RB123456768GB.
pub fn four_shipments() -> List<Shipment> {
  [
    parcel(8, "ANNA HALL", "1 MILL LANE", 1000),
    parcel(3, "ANNA HILL", "7 MILL LANE", 1200),
    parcel(4, "BEN COLE", "1 MILL LANE", 5000),
    parcel(6, "BEN COLES", "1 MILL ROAD", 5010),
  ]
}

fn parcel(last_digit: Digit, name: Str, street: Str, weight: Grams) -> Shipment {
  number = Tracking(['R', 'B'], [1, 2, 3, 4, 5, 6, 7, last_digit], ['G', 'B'])
  Shipment { tracking: number, name, street, town: "5062 MARLBY", weight }
}

pub fn evidence_of(
  number: Str = "*",
  name: Str = "*",
  street: Str = "*",
  town: Str = "*",
  weight: Grams? = none,
) -> Evidence {
  Evidence { scraps: [marks_of(number), marks_of(name), marks_of(street), marks_of(town)], weight }
}

pub fn answer_at(line: Line, position: Size, mark: Mark) -> Answer {
  Answer { question: :position(Spot { line, position }), mark }
}

pub fn smudge_in(known: Evidence, line: Line, index: Size) -> Question {
  :smudge(TypedMark { line, index, mark: known.scraps[Int(line)][index] })
}

// Reads marks as a clerk types them.
pub fn marks_of(typed: Str) -> List<Mark> {
  var marks = List<Mark>()
  for key in typed.bytes {
    if key == '~' and marks.pop() is some(:certain(seen)) {
      marks.push(:doubtful(seen))
    } else {
      marks.push(if key == '?' { :unreadable } else if key == '*' { :gap } else { :certain(key) })
    }
  }

  marks
}

pub type Damage = intact | smudged | misread | torn_off

// Damages a line's characters in turn, repeating `damage` as needed.
pub fn damaged(line: [u8], damage: [Damage], offset: Size) -> List<Mark> {
  var marks = List<Mark>()
  for at, printed in line {
    marks.push(match damage[(offset + at) % damage.size] {
      :intact => :certain(printed)
      :smudged => :unreadable
      :misread =>
        :doubtful(if printed == '8' { 'B' } else if printed == 'O' { '0' } else { printed })
      :torn_off => :gap
    })
  }

  marks
}

// Every list of up to `longest` of these items.
pub fn lists_of<T: Copy + Owned>(items: [T], longest: Int) -> List<List<T>> {
  var lists: List<List<T>> = [[]]
  if longest == 0 { return lists }
  for shorter in lists_of(items, longest - 1) {
    for item in items { lists.push(shorter + [item]) }
  }

  lists
}

// The positions that a mark with ink can lie over, found by trying every length for every gap.
pub fn slow_places(marks: [Mark], index: Size, line: [u8]) -> List<Size> {
  var places = ways_to_lay(marks, line, 0).map(starts => starts[index]).sorted()
  places.dedup()
  places
}

// For each way to lay the marks over the line from `at` on, the position where each mark starts.
pub fn ways_to_lay(marks: [Mark], line: [u8], at: Size) -> List<List<Size>> {
  mark = marks.first() else return if at == line.size { [[]] } else { [] }
  var ways = List<List<Size>>()
  for end in at..=line.size {
    can_end_there = match end - at {
      _ if mark is :gap => true
      0 => mark is :certain(' ') | :doubtful(' ') and (at == 0 or at == line.size)
      1 => mark.penalty(line[at]) is not none
      else => break
    }

    if not can_end_there { continue }
    for rest in ways_to_lay(marks[1..], line, end) { ways.push([at] + rest) }
  }

  ways
}
