// Moving through the fields and on into the candidates.
import ../keyboard { down, escape, up }
import ../view { frame_after, picked_row, screen_after, to_the_list }

fn picked_after(typed: Str) -> Text { picked_row(frame_after(typed)) }

test "no row is picked until the clerk goes down into the list" {
  expect picked_after("\t\t\t\t1") == ""
  expect picked_after(to_the_list()).contains("ANNA HALL")
  expect picked_after(to_the_list() + down.repeat(9) + up).contains("BEN COLE ")
  expect picked_after(to_the_list() + each(up, escape, "\t")) == ""
}

test "going up stops at the first field" {
  expect screen_after("\t\t" + up) == screen_after("\t")
  expect screen_after(up) == screen_after("")
}

test "the pick stays in sight on a short screen" {
  expect picked_row(frame_after(to_the_list() + down.repeat(3), (80, 17))).contains("COLES")
}

test "typing in the list changes no field" {
  screen = screen_after(to_the_list() + "5")
  expect screen.contains("Press Esc") and not screen.contains("5 kg")
}
