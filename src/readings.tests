import ./samples { Damage, answer_at, damaged, evidence_of }
import ./scrap
import ./tracking { Letter, Tracking }

fn verdict_on(typed: Str) -> Verdict { verdict(evidence_of(typed)) }

test "a whole number passes or fails" {
  expect verdict_on(each("RB473124829GB", "RB473124829GB*")) == :one_passes("473124829")
  expect verdict_on("RB473124828GB") == :none_pass
}

test "the check digit fills in one missing digit, even under a gap" {
  expect verdict_on(each("RB473?24829GB", "RB47312482*", "*B473*24829G*"))
    == :one_passes("473124829")
}

test "with two gaps, the missing digit may be in either" {
  expect verdict_on("RB147324829GB") == :one_passes("147324829")
  expect verdict_on("*473*24829G*") == :several_pass
}

test "the check digit corrects a doubtful digit" {
  expect verdict_on("RB478~124829GB") == :one_passes("473124829")
  expect verdict_on("R8~473I~24829GB") == :one_passes("473124829")
}

test "a check digit of 5 stands for two remainders, so it may leave two readings" {
  expect verdict_on("RB0000000?5GB") == :several_pass
}

test "too little is known" {
  expect verdict_on(each("*", "RB47??24829GB", "*29GB")) == :several_pass
}

test "a scrap that can't be a number" {
  expect verdict_on(each("R8*", "RB47312482GB", "RB473124829GBX*", "*4A7*", "*-*")) == :wrong_shape
}

test "an answer counts too" {
  answers: List<Answer> = [answer_at(:tracking, 4, :certain('3'))]
  expect verdict(Evidence { ..evidence_of("RB47??24829GB"), answers }) == :one_passes("473124829")
}

test "it agrees with trying every reading of two damaged digits" (
  serial: Serial,
  check: Digit,
  first: Mark,
  second: Mark,
) {
  var number = Tracking(['R', 'B'], serial, ['G', 'B']).printed
  number[10] = printed_digit(check)
  var known = Evidence {}
  known.scraps[0] = number.map(printed => Mark.certain(printed))
  (known.scraps[0][4], known.scraps[0][7]) = (first, second)

  var passing = List<Text>(), trial = serial
  for pair in 0..100 {
    (trial[2], trial[5]) = (Digit(pair / 10), Digit(pair % 10))
    sound = Tracking(['R', 'B'], trial, ['G', 'B'])
    if scrap.penalty(known.scraps[0], sound.printed) is not none {
      passing.push(sound.text()[2..11])
    }
  }

  // Two gaps can also move the digits between them, which this loop doesn't try.
  if first is :gap and second is :gap {
    expect verdict(known) == :several_pass
  } else {
    match passing {
      [] => expect verdict(known) is :none_pass | :wrong_shape
      [digits] => expect verdict(known) == :one_passes(digits)
      else => expect verdict(known) == :several_pass
    }
  }
}

test "one reading counts once, however many ways the gaps can lie" {
  expect verdict_on("*B*473124829*B*") == :one_passes("473124829")
  expect verdict_on("*R*473124829*") == :one_passes("473124829")
}

test "an answer about another line doesn't count" {
  answers: List<Answer> = [answer_at(:name, 4, :certain('A'))]
  expect verdict(Evidence { ..evidence_of("RB473124829GB"), answers }) == :one_passes("473124829")
}

test "a sound number isn't called misread or read as another, however it's damaged" (
  service: [Letter; 2],
  serial: Serial,
  country: [Letter; 2],
  damage: [Damage; 13],
) {
  number = Tracking(service, serial, country)
  var known = Evidence {}
  known.scraps[0] = damaged(number.printed, damage, 0)
  found = verdict(known)
  expect found is :several_pass or found == :one_passes(number.text()[2..11])
}

test "any capital can begin or end a number" {
  letter = Char(u8(each(65..91)))
  expect verdict_on("{letter}{letter}473124829{letter}{letter}") == :one_passes("473124829")
}
