// The replacement label, and the file that it's written to.
import io
import time { Date }
import ./shipment { Shipment, weight_text }

const inner_width = 36

// How long to wait for another desk that's writing the same label.
const other_desk_wait = 2s

// Plain ASCII, so that any printer can take it.
pub fn label_text(parcel: Shipment, day: Date) -> Text {
  claim result.bytes.contains(parcel.tracking.printed[..])
  claim result.bytes.contains("TO  ".bytes + parcel.name.bytes)
  claim result.bytes.contains(parcel.street.bytes) and result.bytes.contains(parcel.town.bytes)

  rule = "+{"-".repeat(inner_width + 2)}+\n"
  heading = boxed("REPLACEMENT LABEL         {day}")
  name = boxed("TO  {parcel.name}")
  street = boxed("    {parcel.street}")
  town = boxed("    {parcel.town}")
  number = boxed("{parcel.tracking.text()}{weight_text(parcel.weight).pad_start(20)} KG")
  text = rule + heading + rule + name + street + town + rule + number + rule

  // Each is found by counting the rows above it, and the margin to its left.
  proof {
    name_at = 2 * rule.size + heading.size
    street_at = name_at + name.size
    town_at = street_at + street.size
    number_at = town_at + town.size + rule.size
    prove appears_at(text, "TO  ".bytes + parcel.name.bytes, name_at + 2)
    prove appears_at(text, parcel.street, street_at + 6)
    prove appears_at(text, parcel.town, town_at + 6)
    prove appears_at(text, parcel.tracking.printed[..], number_at + 2)
  }

  text
}

fn boxed(line: Str) -> Text {
  claim appears_at(result, line, 2)

  "| {line.pad_end(inner_width)} |\n"
}

fn file_name(parcel: Shipment, day: Date) -> Text {
  claim result.bytes.ends_with("-".bytes + parcel.tracking.printed[..] + ".txt".bytes)

  "{day}-{parcel.tracking.text()}.txt"
}

pub fn file_for(folder: Path, parcel: Shipment, day: Date) -> Path {
  // A path is invalid if the folder's name is empty, and then nothing can be saved there.
  claim if result.is_valid() { result.bytes.ends_with(file_name(parcel, day)) }

  "{folder}/{file_name(parcel, day)}"
}

pub type Outcome = written | already_there

// A shipment's label is never written again, since two parcels mustn't share a number.
pub fn write(folder: Path, parcel: Shipment, day: Date) -> Outcome {
  claim before io.save_new(path, text, _) {
    path == file_for(folder, parcel, day) and text == label_text(parcel, day).bytes
  }

  claim io.save_new.calls.size <= 1
  claim if succeeds {
    match result {
      :written => io.save_new returned _
      :already_there => io.save_new failed io.Error { reason: :exists, .. }
    }
  }

  claim never uses files except [io.make_folders, io.save_new]

  io.make_folders(folder)
  file = file_for(folder, parcel, day)
  io.save_new(
    file,
    label_text(parcel, day),
    wait: other_desk_wait,
  ) catch io.Error { reason: :exists, .. } {
    return :already_there
  }

  :written
}
