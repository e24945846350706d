// The sentences that tell the player how things stand.
import ./rules/canopy { Design, segment_limit }
import ./rules/street { Street }
import ./rules/verdict { Verdict }

// What went wrong in a shower. It's empty if nothing did.
pub fn complaints(verdict: Verdict, street: Street) -> Text {
  var wet = List<Text>(), sentences = List<Text>()
  for i, person in street.people {
    if not verdict.is_dry[i] { wet.push("the {person.figure.name}") }
  }

  if not wet.is_empty() { sentences.push("The rain got to {listed(wet)}.") }
  thirsty = verdict.is_watered.count(it => not it)
  if thirsty > 0 {
    sentences.push("The canopy kept rain from {thirsty.with_noun("flower bed", "flower beds")}.")
  }

  struck = verdict.is_clear.count(it => not it)
  if struck > 0 {
    sentences.push("The umbrella is caught on {struck.with_noun("lamppost", "lampposts")}.")
  }

  sentences.join(" ")
}

fn listed(names: [Text]) -> Text {
  if names.size == 1 { return names[0] }
  "{names[..names.size - 1].join(", ")} and {names[names.size - 1]}"
}

// Says why a design is refused, and what would bring it under the limit.
pub fn refusal(design: Design, umbrellas: Int) -> Text {
  as_it_is = corners_over(design, umbrellas)
  at_three = corners_over(Design { ..design, unfoldings: 3 }, umbrellas)
  advice = if at_three == 0 {
    "Unfold it 3 times, or remove {corners(as_it_is)}."
  } else if design.unfoldings == 3 {
    "Remove {corners(as_it_is)}."
  } else {
    "Remove {corners(at_three)}, and unfold it 3 times."
  }

  count = design.segment_count(umbrellas).with_commas()
  "That would make {count} segments, and the limit is {segment_limit.with_commas()}. {advice}"
}

// How many corners have to go before a design is within the limit.
fn corners_over(design: Design, umbrellas: Int) -> Int {
  var sides = design.frame.segment_count()
  while umbrellas * sides.pow(design.unfoldings + 1) > segment_limit { sides -= 1 }
  design.frame.segment_count() - sides
}

fn corners(count: Int) -> Text {
  if count == 1 { "a corner" } else { "{count} corners" }
}
