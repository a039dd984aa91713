import ./samples { thursday }
import ./shipment { Line }

test "a day always has the same list, and the next has another" {
  expect made_up(thursday) == made_up(thursday)
  expect made_up(thursday) != made_up(Date { ..thursday, day: 8 })
}

test "a day has 300 shipments, with different numbers" (day: Date) {
  shipments = made_up(day)
  expect shipments.size == 300
  expect Set.of(shipments.map(listed => listed.tracking.text())).size == 300
}

test "no line starts with a blank" (day: Date) {
  expect made_up(day).all(listed => Line.all.all(line => listed.printed(line)[0] != ' '))
}

test "every line fits its width, and has only capitals, digits and spaces" (day: Date) {
  for listed in made_up(day) {
    for line in Line.all {
      expect listed.printed(line).size <= line.width
      expect listed.printed(line).all(byte => byte is 'A'..='Z' | '0'..='9' | ' ')
    }
  }
}
