// What a shower finds out about a canopy.
import ./canopy { Canopy, Design }
import ./geometry { Area, Segment }
import ./rain { Shower, Wind, aims_at, blocks, is_short_of }
import ./street { Lamp, Person, Street }

// Each list is in the order of the street's own. The picture draws the shower that they came from.
pub data Verdict {
  shower: Shower,
  is_dry: List<Bool>,
  is_watered: List<Bool>,
  is_clear: List<Bool>,
}

spec fn is_covered(area: Area, line: Int, segments: [Segment], wind: Wind) -> Bool {
  any segment in segments { blocks(segment, wind, line, area.top) }
}

// A line is blocked at or before the point where it would first touch the area. Heights are whole
// millimeters above the pavement, so a line that's blocked less than one in time may still count as
// a leak.
spec fn is_kept_off(area: Area, line: Int, segments: [Segment], wind: Wind) -> Bool {
  any height in 1..=area.top {
    is_short_of(line, wind, area, height)
      and any segment in segments { blocks(segment, wind, line, height) }
  }
}

// No rain line reaches the area.
spec fn is_sheltered(area: Area, segments: [Segment], wind: Wind) -> Bool {
  every line: Int {
    if aims_at(line, wind, area) { is_kept_off(area, line, segments, wind) }
  }
}

// Every rain line that's aimed at the area is blocked above it, even one that's aimed at its side.
spec fn is_roofed(area: Area, segments: [Segment], wind: Wind) -> Bool {
  every line: Int {
    if aims_at(line, wind, area) { is_covered(area, line, segments, wind) }
  }
}

// No rain line that's aimed at the area is blocked above it.
spec fn is_spared(area: Area, segments: [Segment], wind: Wind) -> Bool {
  every line: Int {
    if aims_at(line, wind, area) { not is_covered(area, line, segments, wind) }
  }
}

// How a design would fare in a street. It's none if the design is refused.
pub fn forecast(design: Design, street: Street) -> Verdict? {
  spec needed = street.spans.size * design.frame.segment_count().power(design.unfoldings + 1)
  claim (result is none) == (needed > 1500)
  claim if result is some(verdict) { verdict == judge(canopy.open(design, street.spans), street) }

  opened = canopy.open(design, street.spans) catch _ { return none }
  judge(opened, street)
}

pub fn judge(canopy: Canopy, street: Street) -> Verdict {
  claim result.shower == Shower.over(canopy.segments, street.wind)

  claim result.is_dry.size == street.people.size
  claim every i, person in street.people {
    result.is_dry[i] == is_sheltered(person.area, canopy.segments, street.wind)
  }

  claim result.is_watered.size == street.beds.size
  claim every i, bed in street.beds {
    result.is_watered[i] == is_spared(bed, canopy.segments, street.wind)
  }

  claim result.is_clear.size == street.lamps.size
  claim every i, lamp in street.lamps {
    result.is_clear[i] == (every segment in canopy.segments {
      every part in lamp.parts { not segment.touches(part) }
    })
  }

  shower = Shower.over(canopy.segments, street.wind)
  Verdict {
    is_dry: street.people.map(person => keeps_dry(shower, person.area)),
    is_watered: street.beds.map(bed => stops_none(shower, bed)),
    is_clear: street.lamps.map(lamp => not canopy.segments.any(segment => strikes(segment, lamp))),
    shower,
  }
}

fn keeps_dry(shower: Shower, area: Area) -> Bool {
  (first, last) = rain.lines_at(area, shower.wind)
  every line in first..=last { not shower.reaches(line, area) }
}

// The next two ask which of an area's lines are stopped above it.
pub fn stops_all(shower: Shower, area: Area) -> Bool {
  (first, last) = rain.lines_at(area, shower.wind)
  every line in first..=last { shower.stop(line) >= area.top }
}

pub fn stops_none(shower: Shower, area: Area) -> Bool {
  (first, last) = rain.lines_at(area, shower.wind)
  every line in first..=last { shower.stop(line) < area.top }
}

fn strikes(segment: Segment, lamp: Lamp) -> Bool { lamp.parts.any(part => segment.touches(part)) }

pub fn Verdict.is_won(self) -> Bool {
  claim result == not (@is_dry.has(false) or @is_watered.has(false) or @is_clear.has(false))

  @is_dry.all(it => it) and @is_watered.all(it => it) and @is_clear.all(it => it)
}

// Whoever is dry has every line that comes down on their head blocked above it.
pub proof fn heads_are_covered(area: Area, line: Int, segments: [Segment], wind: Wind) {
  require is_sheltered(area, segments, wind)
  require 10 * area.left <= 10 * 20 * line - wind * area.top <= 10 * area.right
  claim is_covered(area, line, segments, wind)
}

// Saved wins rely on this. Stopping all of someone's rain above their head keeps them dry, and
// without a wind, nothing else does.
pub proof fn a_roof_is_enough(area: Area, segments: [Segment], wind: Wind) {
  claim if is_roofed(area, segments, wind) { is_sheltered(area, segments, wind) }
  claim if wind == 0 and is_sheltered(area, segments, wind) { is_roofed(area, segments, wind) }
}

// Whatever the wind, nobody is kept dry by a canopy that's all lower than their head.
pub proof fn shelter_is_overhead(person: Person, segments: [Segment], wind: Wind) {
  spec area = person.area

  require every segment in segments { segment.from.y < area.top and segment.to.y < area.top }

  claim not is_sheltered(area, segments, wind)

  // This is the first line that comes down on their head.
  line = (10 * area.left + wind * area.top).ceil_div(200)
  prove aims_at(line, wind, area) and not is_kept_off(area, line, segments, wind)
}
