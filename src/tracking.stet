// Tracking numbers in the postal standard UPU S10: two letters for the service, a serial of eight
// digits, a check digit and two letters for the country, as in RB123456785GB.

pub type Letter = u8 where 'A' <= it <= 'Z'
pub type Digit = Int where 0 <= it <= 9
pub type Serial = [Digit; 8]

pub const number_size = 13

// The serial and its check digit lie between these positions.
pub const digits_start = 2
pub const digits_end = 11

const weights = [8, 6, 4, 2, 3, 5, 9, 7]

pub type Tracking { pub readonly printed: [u8; 13] }
  claim passes_check(@printed)
  // So it reads the same as text, and is safe in a file's name.
  claim every character in @printed { character is 'A'..='Z' | '0'..='9' }

// The standard's rule, as someone would apply it to a printed number.
pub spec fn passes_check(printed: [u8]) -> Bool {
  if printed.size != 13 or not every at in 2..11 { printed[at].is_digit() } { return false }

  sum = 8 * digit(printed[2])
    + 6 * digit(printed[3])
    + 4 * digit(printed[4])
    + 2 * digit(printed[5])
    + 3 * digit(printed[6])
    + 5 * digit(printed[7])
    + 9 * digit(printed[8])
    + 7 * digit(printed[9])
  rest = 11 - sum % 11
  digit(printed[10]) == if rest == 10 { 0 } else if rest == 11 { 5 } else { rest }
}

spec fn digit(byte: u8) -> Int { Int(byte) - 48 }

pub spec fn value_of(serial: Serial) -> Int {
  10_000_000 * serial[0]
    + 1_000_000 * serial[1]
    + 100_000 * serial[2]
    + 10_000 * serial[3]
    + 1000 * serial[4]
    + 100 * serial[5]
    + 10 * serial[6]
    + serial[7]
}

pub spec fn Tracking.serial_value(self) -> Int {
  value_of_digits(@printed[digits_start..digits_start + 8], 10)
}

pub fn check_digit(serial: Serial) -> Digit {
  var sum = 0
  for at in 0..8 { sum += serial[at] * weights[at] }

  match sum % 11 {
    0 => 5
    1 => 0
    remainder => 11 - remainder
  }
}

pub fn printed_digit(value: Digit) -> u8 { '0' + u8(value) }

pub fn Tracking.new(service: [Letter; 2], serial: Serial, country: [Letter; 2]) -> Tracking {
  claim result.serial_value() == value_of(serial)

  var printed: [u8; 13] = [0; 13]
  (printed[0], printed[1]) = (service[0], service[1])
  for at in 0..8 { printed[digits_start + at] = printed_digit(serial[at]) }
  printed[10] = printed_digit(check_digit(serial))
  (printed[11], printed[12]) = (country[0], country[1])
  Tracking { printed }
}

pub fn Tracking.text(self) -> Text {
  claim result.bytes == @printed[..]

  @printed.utf8_lossy()
}
