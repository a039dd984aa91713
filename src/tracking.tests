fn number(serial: Serial) -> Text { Tracking(['R', 'B'], serial, ['G', 'B']).text() }

test "the standard's own example" { expect number([4, 7, 3, 1, 2, 4, 8, 2]) == "RB473124829GB" }

test "a serial whose remainder is 6" { expect number([1, 2, 3, 4, 5, 6, 7, 8]) == "RB123456785GB" }

test "a check digit of 11 is written as 5, and one of 10 as 0" {
  expect number([0, 0, 0, 0, 0, 0, 0, 0]) == "RB000000005GB"
  expect number([0, 0, 0, 0, 0, 0, 0, 8]) == "RB000000080GB"
}
