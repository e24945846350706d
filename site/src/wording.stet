// The sentences that tell the player how things stand.
import ./rules/canopy { Design, segment_limit }
import ./rules/street { Street }
import ./rules/verdict { Verdict }

// What went wrong in a shower. It's empty if nothing did.
pub fn complaints(verdict: Verdict, street: Street) -> Text {
  var wet = List<Text>(), sentences = List<Text>()
  for i, person in street.people {
    if not verdict.is_dry[i] { wet.push("the {person.figure.name}") }
  }

  if not wet.is_empty() { sentences.push("The rain got to {listed(wet)}.") }
  thirsty = verdict.is_watered.count(it => not it)
  if thirsty > 0 {
    sentences.push("The canopy kept rain from {thirsty.with_noun("flower bed", "flower beds")}.")
  }

  struck = verdict.is_clear.count(it => not it)
  if struck > 0 {
    sentences.push("The umbrella is caught on {struck.with_noun("lamppost", "lampposts")}.")
  }

  sentences.join(" ")
}

fn listed(names: [Text]) -> Text {
  if names.size == 1 { return names[0] }
  "{names[..names.size - 1].join(", ")} and {names[names.size - 1]}"
}

// Says why a design is refused, and what would bring it under the limit.
pub fn refusal(design: Design, umbrellas: Int) -> Text {
  advice = if Design { ..design, unfoldings: 3 }.segment_count(umbrellas) <= segment_limit {
    "Unfold it 3 times, or remove a corner."
  } else if design.unfoldings == 3 {
    "Remove a corner."
  } else {
    "Remove a corner, and unfold it 3 times."
  }

  count = design.segment_count(umbrellas).with_commas()
  "That would make {count} segments, and the limit is {segment_limit.with_commas()}. {advice}"
}
