// Moving through the fields and on into the candidates.
import ../keyboard { down, escape, up }
import ../view { frame_after, full_screen_after, picked_row, screen_after, to_the_list }

fn picked_after(typed: Str) -> Text { picked_row(frame_after(typed)) }

test "no row is picked until the clerk goes down into the list" {
  expect picked_after("\t\t\t\t1") == ""
  expect picked_after(to_the_list()).contains("ANNA HALL")
  expect picked_after(to_the_list() + down.repeat(9) + up).contains("BEN COLE ")
  expect picked_after(to_the_list() + each(up, escape, "\t")) == ""
}

test "going up stops at the first field" {
  expect screen_after("\t\t" + up) == screen_after("\t")
  expect screen_after(up) == screen_after("")
}

test "the pick stays in sight on a short screen" {
  expect picked_row(frame_after(to_the_list() + down.repeat(3), (80, 17))).contains("COLES")
}

// The eight rows of candidates, from the whole list.
fn rows_after(typed: Str) -> List<Text> {
  full_screen_after(typed).lines()[14..22].map(row => Text(row))
}

test "the list turns a page at a time" {
  second_page = rows_after(down.repeat(14))
  expect second_page[0].contains("› CP530112993DE SARA PATEL")

  first_page = rows_after(down.repeat(14) + up)
  expect first_page[7].contains("› CP530112980DE RUTH DAVIS")
  expect first_page[0].contains("  CP530112914DE ERIN JOHNSON")
}

test "typing in the list changes no field" {
  screen = screen_after(to_the_list() + "5")
  expect screen.contains("Press Esc") and not screen.contains("5 kg")
}
