// The badges that say how each thing in the street fared.
import ../rules/geometry { street_height }

// It floats above the point that it's given, unless that would take it out of the picture.
pub view Mark(x: Int, y: Int, is_good: Bool) {
  <g
    class="mark"
    class.good={is_good}
    transform="translate({x} {min(y + 480, street_height - 300)})"
  >
    <circle r="270"/>
    <path d={if is_good { "M-125 0 L-35 -95 L130 95" } else { "M-95 -95 L95 95 M-95 95 L95 -95" }}/>
  </g>
}
