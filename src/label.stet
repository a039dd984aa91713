// The replacement label, and the file that it's written to.
import io
import time { Date }
import ./shipment { Shipment, weight_text }

const inner_width = 36

// How long to wait for another desk that's writing the same label.
const other_desk_wait = 2s

// Plain ASCII, so that any printer can take it.
pub fn label_text(parcel: Shipment, day: Date) -> Text {
  rule = "+{"-".repeat(inner_width + 2)}+\n"
  rule
    + boxed("REPLACEMENT LABEL         {day}")
    + rule
    + boxed("TO  {parcel.name}")
    + boxed("    {parcel.street}")
    + boxed("    {parcel.town}")
    + rule
    + boxed("{parcel.tracking.text()}{weight_text(parcel.weight).pad_start(20)} KG")
    + rule
}

fn boxed(line: Str) -> Text { "| {line.pad_end(inner_width)} |\n" }

pub fn file_for(folder: Path, parcel: Shipment, day: Date) -> Path {
  "{folder}/{day}-{parcel.tracking.text()}.txt"
}

pub type Outcome = written | already_there

// A shipment's label is never written again, since two parcels mustn't share a number.
pub fn write(folder: Path, parcel: Shipment, day: Date) -> Outcome {
  io.make_folders(folder)
  file = file_for(folder, parcel, day)
  io.save_new(
    file,
    label_text(parcel, day),
    wait: other_desk_wait,
  ) catch io.Error { reason: :exists, .. } {
    return :already_there
  }

  :written
}
