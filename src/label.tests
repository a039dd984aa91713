import system { FakeDisk, FakeLog }
import ./samples { four_shipments, thursday }

with Fs, Disk, FileInfo, FileControl = FakeDisk.new(), Log = FakeLog.new()

test "a label has the shipment's own number, address and weight" {
  expect write("labels", four_shipments()[1], thursday) == :written
  expect Fs.files["labels/2027-01-07-RB123456737GB.txt"] == """
    +--------------------------------------+
    | REPLACEMENT LABEL         2027-01-07 |
    +--------------------------------------+
    | TO  ANNA HILL                        |
    |     7 MILL LANE                      |
    |     5062 MARLBY                      |
    +--------------------------------------+
    | RB123456737GB               1.200 KG |
    +--------------------------------------+

    """
}

test "a shipment gets one label" {
  expect write("labels", four_shipments()[1], thursday) == :written
  expect write("labels", four_shipments()[1], thursday) == :already_there
}

test "a file in the folder's place is a failure, and not an earlier label" {
  Fs.files["labels"] = []
  expect write("labels", four_shipments()[1], thursday) fails io.Error { .. }
}
