// The rain, and the shelter from it. Both are drawn from the shower that the verdict reads.
import ../rules/geometry { Area, Point, street_height, street_width }
import ../rules/rain { Shower, Wind, first_line, last_line, lines_at, point_on }
import ./backdrop { scatter }
import ./paths { polyline }

pub view Clouds(is_dark: Bool) {
  <g class="storm" class.gathered={is_dark}>
    <rect width={street_width} height={street_height}/>
    <path class="cloud back" d={cloud_bank(7, street_height - 500)}/>
    <path class="cloud" d={cloud_bank(3, street_height - 50)}/>
  </g>
}

fn cloud_bank(seed: Int, height: Int) -> Text {
  var path = "M-2000 {street_height + 1000} V{height}", x = -2000
  while x < street_width {
    width = 1200 + scatter(seed + x, 1900)
    path.add("a{width * 6 / 10} {width * 4 / 10} 0 0 1 {width} 0")
    x += width
  }

  "{path} V{street_height + 1000} Z"
}

// A badge in the top left corner of the sky.
pub view Vane(wind: Wind) {
  <g transform="translate(300 {street_height - 300}) scale(1 -1)">
    <g
      class="vane"
      role="img"
      aria-label="Wind {wind.abs()}, blowing to the {if wind > 0 { "right" } else { "left" }}"
    >
      <rect width="2900" height="860" rx="430"/>
      <text x="330" y="600">"Wind {wind.abs()}"</text>
      <path
        transform="translate(2340 430) scale({wind.sign()} 1)"
        d="M-260 0 H260 M70 -190 L260 0 L70 190"
      />
    </g>
  </g>
}

fn end_of(line: Int, shower: Shower) -> Point { point_on(line, shower.stop(line), shower.wind) }

// Everywhere that the rain can't get to.
pub view Shelter(shower: Shower) {
  <linearGradient id="shelter" x1="0" y1="0" x2="0" y2="1">
    <stop offset="0" stop-color="#ffab4a" stop-opacity="0.5"/>
    <stop offset="1" stop-color="#ff9a6b" stop-opacity="0.1"/>
  </linearGradient>
  <path class="shelter" fill="url(#shelter)" d={polyline(shelter_edge(shower))}/>
}

// The edge comes down to the pavement along the first and the last line of each sheltered stretch.
fn shelter_edge(shower: Shower) -> List<Point> {
  var points = List<Point>()
  for line in first_line..=last_line {
    if shower.stop(line) == 0 { continue }
    foot = point_on(line, 0, shower.wind)
    if line == first_line or shower.stop(line - 1) == 0 { points.push(foot) }
    points.push(end_of(line, shower))
    if line == last_line or shower.stop(line + 1) == 0 { points.push(foot) }
  }

  points
}

// The rain is three sheets of dashed lines, which slide at different speeds.
pub view Rain(shower: Shower) {
  <g class="rain">
    for sheet in 0..3 {
      <path class="drops sheet-{sheet}" d={drops(shower, sheet)}/>
      <path class="splashes sheet-{sheet}" d={splashes(shower, sheet)}/>
    }
  </g>
}

// Drawing every line would fill the sky, so each sheet has one in twenty-one.
fn lines_of(sheet: Int) -> List<Int> {
  List.filled_by((last_line - first_line) / 21, i => first_line + 21 * i + 7 * sheet)
}

// The lines start at different heights above the picture, which staggers their dashes.
fn drops(shower: Shower, sheet: Int) -> Text {
  lines_of(sheet)
    .filter(line => shower.stop(line) < street_height)
    .map(line => {
      polyline([
        point_on(line, street_height + scatter(line, 3000), shower.wind),
        end_of(line, shower),
      ])
    })
    .join("")
}

fn splashes(shower: Shower, sheet: Int) -> Text {
  lines_of(sheet)
    .filter(line => scatter(line, 3) == 0)
    .map(line => {
      end = end_of(line, shower)
      "M{end.x - 40} {end.y + 70}l-70 110M{end.x + 40} {end.y + 70}l70 {60 + scatter(line, 90)}"
    })
    .join("")
}

// Every line that gets through to someone, so that even the thinnest leak can be seen.
pub view Leak(area: Area, shower: Shower) { <path class="leak" d={leaking_lines(area, shower)}/> }

fn leaking_lines(area: Area, shower: Shower) -> Text {
  lines_aimed_at(area, shower.wind)
    .filter(line => shower.reaches(line, area))
    .map(line => stroke(line, street_height, max(area.bottom, shower.stop(line)), shower.wind))
    .join("")
}

// Every line that's kept from a bed, from where it's stopped.
pub view Drought(area: Area, shower: Shower) {
  <path class="drought" d={withheld_lines(area, shower)}/>
}

// A bed's area has no height, so a line reaches it unless it's stopped above.
fn withheld_lines(bed: Area, shower: Shower) -> Text {
  lines_aimed_at(bed, shower.wind)
    .filter(line => not shower.reaches(line, bed))
    .map(line => stroke(line, shower.stop(line), bed.top, shower.wind))
    .join("")
}

fn lines_aimed_at(area: Area, wind: Wind) -> List<Int> {
  (first, last) = lines_at(area, wind)
  List.filled_by(last - first + 1, i => first + i)
}

// The part of a rain line that's between two heights.
fn stroke(line: Int, top: Int, bottom: Int, wind: Wind) -> Text {
  polyline([point_on(line, top, wind), point_on(line, bottom, wind)])
}
