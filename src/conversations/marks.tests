// Whole conversations about damaged labels, against a slow model of the questions about marks.
import random { Rng }
import ../app { Action, App, act }
import ../day_list
import ../evidence { Candidate, Evidence, Question, TypedMark }
import ../lists { Lists }
import ../look_alikes
import ../recovery { Recovery }
import ../samples { slow_places, thursday }
import ../shipment { Grams, Line, Shipment, Spot, weight_text }
import ./clerk { filled_in }

fn typed_marks(known: Evidence) -> List<TypedMark> {
  var all = List<TypedMark>()
  for line in Line.all {
    for index, mark in known.scraps[Int(line)] { all.push(TypedMark { line, index, mark }) }
  }

  all
}

fn open_marks(known: Evidence) -> List<TypedMark> {
  typed_marks(known).filter(typed => {
    known.answers.filter(answer => answer.question.line() == typed.line).all(answer => {
      answer.mark is not :gap and answer.question.typed()?.index != typed.index
    })
  })
}

fn slow_characters(known: Evidence, typed: TypedMark, found: Candidate) -> List<u8> {
  printed = found.shipment.printed(typed.line)
  marks = known.scraps[Int(typed.line)]
  if marks[typed.index] is :doubtful(' ') { return [' '] }
  Set.of(slow_places(marks, typed.index, printed).map(at => printed[at])).keys()
}

// A question about a mark, and the characters that "Next" counts for it.
data Expected { question: Question, characters: List<u8> }

fn slow_smudge(search: Recovery) -> Expected? {
  var best: Expected? = none, most = 0
  for typed in open_marks(search.evidence) {
    if typed.mark is not (:unreadable | :doubtful(_)) { continue }
    under = search.candidates.map(found => slow_characters(search.evidence, typed, found))
    odds = search.candidates.map(found => {
      4096 >> (2 * min(found.penalty - search.candidates[0].penalty, 6))
    })

    var pairs = 0
    for a in 0..under.size {
      for b in 0..a {
        if not under[a].any(printed => under[b].has(printed)) { pairs += odds[a] * odds[b] }
      }
    }

    if pairs > most {
      (best, most) = (Expected { question: :smudge(typed), characters: under.join([]) }, pairs)
    }
  }

  best
}

fn slow_suspect(search: Recovery) -> Expected? {
  var suspects = List<(Int, Expected)>()
  for typed in open_marks(search.evidence) {
    (:certain(seen) | :doubtful(seen)) = typed.mark else continue
    var supposed = copy search.evidence
    supposed.scraps[Int(typed.line)][typed.index] = :unreadable
    fitting = supposed.candidates(search.shipments)
    if fitting.is_empty() { continue }

    characters = fitting.flat_map(found => slow_characters(supposed, typed, found))
    likenesses = characters.map(printed => look_alikes.distance(seen, printed))
    turn = if likenesses.has(1) { 0 } else if likenesses.has(2) { 1 } else { 2 }
    suspects.push((turn, Expected { question: :suspect(typed), characters }))
  }

  (try suspects.min_by(suspect => suspect.0)).1
}

fn check_question(search: Recovery) {
  expected = if search.candidates.is_empty() { slow_suspect(search) } else { slow_smudge(search) }
  Expected { question, characters } = expected else {
    expect search.question()?.typed() is none
    return
  }

  :ask(asked, outcomes) = search.next else panic("the form asks nothing")
  expect asked == question
  expect outcomes.map(outcome => outcome.character) == Set.of(characters).keys()
  expect outcomes.all(
    outcome => outcome.shipments == characters.count(each => each == outcome.character)
  )
}

type Reading = read | smudged | doubted | torn | misread

// Part of a line. It's short, so that several shipments often fit.
data Piece { start: u8, readings: [Reading; 3], has_margin: Bool }

// The keys for a piece, and the position that each of its marks really lies over.
fn keys_for(line: [u8], piece: Piece, is_true: Bool) -> (Text, List<Size?>) {
  start = piece.start % (line.size - 2)
  opening = if start > 0 { "*" } else if piece.has_margin and line.has(' ') { " " } else { "" }
  var keys = Text(opening), positions: List<Size?> = if opening == "" { [] } else { [none] }
  for offset, reading in piece.readings {
    printed = line[start + offset]
    if reading is :torn and keys.ends_with("*") { continue }
    keys.add(match reading {
      :smudged => "?"
      :doubted => "{Char(look_alike_of(printed))}~"
      :torn => "*"
      :misread if not is_true => if offset == 0 { "X" } else { "{Char(look_alike_of(printed))}" }
      else => "{Char(printed)}"
    })

    positions.push(start + offset)
  }

  (keys, positions)
}

fn look_alike_of(printed: u8) -> u8 {
  "0123456789EHIKMNPU".bytes.first_where(seen => {
    look_alikes.distance(seen, printed) is some(1 | 2)
  }) else printed
}

// A parcel from the start of the day's list, and what survives of each line.
data Scraps { which: u8, pieces: [Piece?; 4], weight: u16 }

fn parcel_of(scraps: Scraps, state: App) -> Shipment {
  state.recovery.shipments[scraps.which % state.recovery.shipments.size]
}

// The form with the scraps typed in, and the focus on the answers.
fn form_with(scraps: Scraps, is_true: Bool) -> App {
  state = App(thursday, Lists.with_stand_in(thursday, day_list.made_up(thursday)[..60]))
  parcel = parcel_of(scraps, state)
  lines = Line.all.map(line => {
    piece = scraps.pieces[Int(line)] else return ""
    keys_for(parcel.printed(line), piece, is_true).0
  })

  filled_in(state, lines, Grams.of(scraps.weight).map(weight_text) else "")
}

table Reply  | action: Action {
  unreadable | :typed('?')
  letter     | :typed('a')
  digit      | :typed('1')
  blank      | :typed(' ')
  doubt      | :typed('~')
  gone       | :typed('*')
  undo       | :change(:erase_left)
}

// Generated values favor zeros and empty lines, which seldom leave two marks to choose between.
fn random_scraps(edit rng: Rng) -> Scraps {
  var pieces: [Piece?; 4] = [none; 4]
  for edit piece in pieces {
    if rng.below(3) == 0 { continue }
    var readings = [Reading.read; 3]
    for edit reading in readings { reading = Reading.all[rng.below(Reading.all.size)] }

    piece = Piece { start: u8(rng.below(256)), readings, has_margin: rng.below(2) == 0 }
  }

  Scraps { which: u8(rng.below(256)), pieces, weight: u16(rng.below(2) * rng.below(3000)) }
}

fn random_reply(edit rng: Rng) -> Reply { Reply.all[rng.below(Reply.all.size)] }

test "the form asks about the mark that the model does" {
  var rng = random.new(1), smudges = 0, suspects = 0
  for _ in 0..400 {
    var state = form_with(random_scraps(edit rng), is_true: false)
    for _ in 0..4 {
      check_question(state.recovery)
      if state.recovery.question() is some(:smudge(_)) { smudges += 1 }
      if state.recovery.question() is some(:suspect(_)) { suspects += 1 }
      _ = act(edit state, random_reply(edit rng).action)
    }
  }

  expect smudges > 100 and suspects > 100
}

test "undoing any answers puts the form back as it was before each" {
  var rng = random.new(2)
  for _ in 0..300 {
    var state = form_with(random_scraps(edit rng), is_true: false), before_each = List<Recovery>()
    at_first = copy state.recovery
    for _ in 0..8 {
      (before, reply) = (copy state.recovery, random_reply(edit rng))
      _ = act(edit state, reply.action)
      is_answer = state.recovery.evidence.answers.size > before.evidence.answers.size
      if is_answer { before_each.push(before) }
      if reply is :undo { expect state.recovery == (before_each.pop() else at_first) }
    }

    _ = act(edit state, :change(:clear))
    expect state.recovery == at_first
  }
}

// The position that the clerk reads when they're asked.
fn position_meant(asked: Question, scraps: Scraps, parcel: Shipment) -> Size {
  match asked {
    :position(spot) => spot.position
    :smudge(typed) => {
      piece = scraps.pieces[Int(typed.line)] else panic("a smudge was typed")
      (_, positions) = keys_for(parcel.printed(typed.line), piece, is_true: true)
      positions[typed.index] else panic("a smudge lies over a character")
    }
    :suspect(_) => panic("the parcel fits")
  }
}

test "true answers keep the parcel, wherever the marks lie" {
  var rng = random.new(3)
  for _ in 0..500 {
    scraps = random_scraps(edit rng)
    var state = form_with(scraps, is_true: true)
    parcel = parcel_of(scraps, state)
    while state.recovery.question() is some(asked) {
      spot = Spot { line: asked.line(), position: position_meant(asked, scraps, parcel) }
      _ = act(edit state, :typed(Char(parcel.character_at(spot))))
      if rng.below(2) == 0 { _ = act(edit state, :typed('~')) }
      expect state.recovery.candidates.any(found => found.shipment == parcel)
    }
  }
}
