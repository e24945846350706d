// The sky, the houses and the pavement. None of them stops the rain or gets in the canopy's way.
//
// Everything in this folder is drawn in the street's own millimeters, with y pointing up.
import ../rules/geometry { Area, street_height, street_width }
import ../rules/street { Street, soil_height }

pub const pavement_depth = 1100

pub view Backdrop(street: Street, seed: Int) {
  <defs>
    <linearGradient id="dusk" x1="0" y1="0" x2="0" y2="1">
      <stop offset="0" stop-color="#c98a86"/>
      <stop offset="0.3" stop-color="#6d6096"/>
      <stop offset="0.7" stop-color="#313a6d"/>
      <stop offset="1" stop-color="#1d2650"/>
    </linearGradient>
  </defs>
  <rect fill="url(#dusk)" width={street_width} height={street_height}/>
  <path class="skyline far" d={skyline(seed, 4200)}/>
  <path class="skyline near" d={skyline(seed + 50, 2000)}/>
  for i, area in upstairs(street) key i { <House area={area}/> }
  <rect class="pavement" y={-pavement_depth} width={street_width} height={pavement_depth}/>
  <path class="curb" d="M0 -70 H{street_width}"/>
  <path class="cobbles" d="M0 -420 H{street_width} M-350 -780 H{street_width}"/>
}

// A number below `limit` that looks random, and is always the same for the same `n`.
pub fn scatter(n: Int, limit: Int) -> Int {
  ((F64(n) * 12.9898).sin().abs() * 43_758.5453).to_int_clamped() % limit
}

// A row of roofs, some flat and some pointed, and each with a chimney.
fn skyline(seed: Int, lowest: Int) -> Text {
  var path = "M0 0", x = -scatter(seed, 900)
  while x < street_width {
    width = 1300 + scatter(seed + x, 1200)
    pitch = scatter(seed + x + 1, 3) * 380
    path.add("L{x} {lowest + scatter(seed + x + 2, 2400)} h150 v620 h220 v-620")
    path.add("l{(width - 370) / 2} {pitch} l{(width - 370) / 2} {-pitch}")
    x += width
  }

  "{path} V0 Z"
}

// Unlike an Area, this may run off the top of the picture.
data Opening { left: Int, right: Int, bottom: Int, top: Int }

fn opening(area: Area, height: Int) -> Opening {
  Opening { left: area.left, right: area.right, bottom: area.bottom, top: area.bottom + height }
}

// The balconies and the window boxes, each from its floor to the top of its window.
fn upstairs(street: Street) -> List<Opening> {
  balconies = street.people.filter(it => it.area.bottom > 0).map(it => opening(it.area, 2200))
  boxes = street.beds.filter(it => it.top > soil_height).map(it => opening(it, 1400))
  (balconies + boxes).sorted_by(it => -it.top)
}

// A house that's just tall enough to have this as its top window.
view House(area: Opening) {
  live middle = (area.left + area.right) / 2
  live half = max(area.right - area.left, 1500) / 2 + 450

  <g class="house" transform="translate({@middle} 0)">
    <rect class="wall" x={-@half} width={2 * @half} height={area.top + 400}/>
    <path
      class="roof"
      d="M{-@half - 150} {area.top + 400} H{@half + 150} l-500 650 H{350 - @half} Z"
    />
    <path
      class="pane lit"
      d="M-520 {area.bottom} V{area.top - 400} a520 520 0 0 0 1040 0 V{area.bottom} Z"
    />
    for floor in 1..(area.bottom - 300) / 2100 {
      for x in [-720, 160] {
        is_lit = scatter(@middle + floor + x, 3) == 0
        <rect
          class="pane"
          class.lit={is_lit}
          x={x}
          y={floor * 2100 + 500}
          width="560"
          height="1000"
          rx="60"
        />
      }
    }
  </g>
}
