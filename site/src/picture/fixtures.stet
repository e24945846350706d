// The flower beds and the lampposts.
import ../rules/geometry { Area }
import ../rules/street { Lamp, lantern_height, lantern_radius, post_radius, soil_height }
import ./backdrop { scatter }

pub type Growth = budding | blooming | wilting

const flower_gap = 380

pub view Bed(bed: Area, growth: Growth) {
  live width = bed.right - bed.left
  live flowers = max(@width / flower_gap, 1)

  <g class="bed {growth.name}" transform="translate({bed.left} {bed.top})">
    for i in 0..@flowers {
      <g transform="translate({@width * (2 * i + 1) / (2 * @flowers)} 0)">
        <Tulip height={380 + scatter(bed.left + i, 260)} variety={i % 3}/>
      </g>
    }
    <path class="planter" d="M0 0 H{@width} l-70 {-soil_height} H70 Z"/>
    <rect class="rim" y="-110" width={@width} height="110" rx="30"/>
  </g>
}

view Tulip(height: Int, variety: Int) {
  <g class="tulip">
    <path class="stem" d="M0 -40 V{height} M0 40 q-120 60 -130 220 M0 40 q110 40 130 170"/>
    <g transform="translate(0 {height})">
      <path
        class="petals variety-{variety}"
        d="M0 -30 Q-150 -20 -125 240 L-55 150 L0 260 L55 150 L125 240 Q150 -20 0 -30 Z"
      />
    </g>
  </g>
}

// It's drawn to fill the parts that the canopy has to miss, and only its glow goes outside them.
pub view Lamppost(lamp: Lamp, is_struck: Bool) {
  live post_top = if lamp.reach == 0 { lamp.height - lantern_height } else { lamp.height }

  <g class="lamp" class.struck={is_struck} transform="translate({lamp.x} 0)">
    <rect class="iron" x={-post_radius} width={2 * post_radius} height={@post_top}/>
    if lamp.reach != 0 {
      <rect
        class="iron"
        x={min(lamp.reach, 0) - post_radius}
        y={lamp.height - 2 * post_radius}
        width={lamp.reach.abs() + 2 * post_radius}
        height={2 * post_radius}
      />
    }
    <g transform="translate({lamp.reach} {lamp.height - lantern_height})">
      <circle class="glow" cy="330" r="1300" fill="url(#lamplight)"/>
      <path class="glass" d="M-190 40 H190 L250 560 H-250 Z"/>
      <path
        class="cap"
        d="M{-lantern_radius} 540 H{lantern_radius} v90 L90 {lantern_height} H-90 L{-lantern_radius} 630 Z"
      />
      <rect class="cap" x="-230" width="460" height="80"/>
    </g>
  </g>
}

pub view Lamplight() {
  <radialGradient id="lamplight">
    <stop offset="0" stop-color="#ffe7a8" stop-opacity="0.55"/>
    <stop offset="0.4" stop-color="#ffe7a8" stop-opacity="0.16"/>
    <stop offset="1" stop-color="#ffe7a8" stop-opacity="0"/>
  </radialGradient>
}
