// The sentences that tell the player how things stand.
import ./rules/arranging { Grip, position }
import ./rules/canopy { Design, segment_limit }
import ./rules/geometry { Point }
import ./rules/layout { Layout, Piece }
import ./rules/street { Street }
import ./rules/verdict { Verdict }

// What went wrong in a shower. It's empty if nothing did.
pub fn complaints(verdict: Verdict, street: Street) -> Text {
  var wet = List<Text>(), sentences = List<Text>()
  for i, person in street.people {
    if not verdict.is_dry[i] { wet.push("the {person.figure.name}") }
  }

  if not wet.is_empty() { sentences.push("The rain got to {listed(wet)}.") }
  thirsty = verdict.is_watered.count(it => not it)
  if thirsty > 0 {
    sentences.push("The canopy kept rain from {thirsty.with_noun("flower bed", "flower beds")}.")
  }

  struck = verdict.is_clear.count(it => not it)
  if struck > 0 {
    sentences.push("The umbrella is caught on {struck.with_noun("lamppost", "lampposts")}.")
  }

  sentences.join(" ")
}

fn listed(names: [Text]) -> Text {
  if names.size == 1 { return names[0] }
  "{names[..names.size - 1].join(", ")} and {names[names.size - 1]}"
}

// Says why a design is refused, and what would bring it under the limit.
pub fn refusal(design: Design, umbrellas: Int) -> Text {
  as_it_is = corners_over(design, umbrellas)
  at_three = corners_over(Design { ..design, unfoldings: 3 }, umbrellas)
  advice = if at_three == 0 {
    "Unfold it 3 times, or remove {corners(as_it_is)}."
  } else if design.unfoldings == 3 {
    "Remove {corners(as_it_is)}."
  } else {
    "Remove {corners(at_three)}, and unfold it 3 times."
  }

  count = design.segment_count(umbrellas).with_commas()
  "That would make {count} segments, and the limit is {segment_limit.with_commas()}. {advice}"
}

// How many corners have to go before a design is within the limit.
fn corners_over(design: Design, umbrellas: Int) -> Int {
  var sides = design.frame.segment_count()
  while umbrellas * sides.pow(design.unfoldings + 1) > segment_limit { sides -= 1 }
  design.frame.segment_count() - sides
}

fn corners(count: Int) -> Text {
  if count == 1 { "a corner" } else { "{count} corners" }
}

fn meters(millimeters: Int) -> Text { "{(F64(millimeters) / 1000.0).to_fixed(2)} m" }

pub fn along_and_up(at: Point) -> Text { "{meters(at.x)} along and {meters(at.y)} up" }

pub fn noun_for(piece: Piece) -> Text {
  word = if piece is :person(figure, _, _) { figure.name } else { piece.kind().name }
  word.first_bytes(1).upper_ascii() + word[1..]
}

// Pieces have numbers only where there are several of a kind.
pub fn grip_name(layout: Layout, grip: Grip) -> Text {
  piece = layout.pieces[grip.piece]
  nouns = layout.pieces.map(noun_for)
  noun = nouns[grip.piece]
  number = nouns[..=grip.piece].count(it => it == noun)
  whole = if nouns.count(it => it == noun) == 1 { noun } else { "{noun} {number}" }
  end = if piece.kind() == :bed { "end" } else { "tip" }
  match grip.part {
    :whole => whole
    :left_end => "{whole}, left {end}"
    :right_end => "{whole}, right {end}"
    :lantern => "{whole}, lantern"
  }
}

pub fn grip_position(layout: Layout, grip: Grip) -> Text {
  piece = layout.pieces[grip.piece]
  match (piece, grip.part) {
    (:bed(left, right, floor), _) =>
      "{meters(left)} to {along_and_up(Point { x: right, y: floor })}"
    (:lamppost(x, _, _), :whole) => "{meters(x)} along"
    else => along_and_up(position(piece, grip.part))
  }
}
