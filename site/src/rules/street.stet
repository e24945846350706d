// What stands in a street.
import ./geometry { Area, Segment }
import ./rain { Wind }

pub data Street {
  wind: Wind = 0,
  // Each runs from an umbrella's left tip to its right tip. They all unfold from the same frame.
  spans: List<Segment>,
  people: List<Person> = [],
  beds: List<Area> = [],
  lamps: List<Lamp> = [],
}

// These are the sizes of the drawings in picture/people.stet.
pub table Figure | width: Int | height: Int {
  inventor       | 700        | 2100
  postman        | 700        | 1850
  duchess        | 900        | 1900
  baker          | 750        | 2050
  child          | 550        | 1250
  dog            | 950        | 600
}

// Nobody is judged by an area that's smaller or larger than their figure.
pub type Person { pub readonly figure: Figure, pub readonly area: Area }
  claim @area.right - @area.left == @figure.width and @area.top - @area.bottom == @figure.height

// Someone who stands on the pavement, or on a balcony that's `floor` above it.
pub fn person(figure: Figure, x: Int, floor: Int = 0) -> Person {
  claim result.figure == figure
  claim result.area.left + result.area.right == 2 * x and result.area.bottom == floor

  (left, right) = (x - figure.width / 2, x + figure.width / 2)
  Person { figure, area: Area { left, right, bottom: floor, top: floor + figure.height } }
}

// Whether someone stands just to the left of an umbrella's shaft, where their arm can reach it.
pub fn Street.is_at_a_handle(self, someone: Person) -> Bool {
  someone.figure != :dog
    and someone.area.bottom == 0
    and @spans.any(span => (span.middle().x - 600 - someone.area.middle()).abs() <= 100)
}

// How high a bed's soil is above what it stands on.
pub const soil_height = 400

// A bed's area is the surface of its soil. One that's above the pavement is a window box.
pub fn bed(left: Int, right: Int, floor: Int = 0) -> Area {
  Area { left, right, bottom: floor + soil_height, top: floor + soil_height }
}

// `reach` is how far the lantern hangs to the right of the post. At 0, it sits on top.
pub type Lamp {
  pub readonly x: Int,
  pub readonly height: Int,
  pub readonly reach: Int,
  pub readonly parts: List<Area>,
}

pub const post_radius = 60
pub const lantern_radius = 280
pub const lantern_height = 800

pub fn lamp(x: Int, height: Int, reach: Int = 0) -> Lamp {
  (left, right) = (x + min(reach, 0) - post_radius, x + max(reach, 0) + post_radius)
  post = Area { left: x - post_radius, right: x + post_radius, bottom: 0, top: height }
  arm = Area { left, right, bottom: height - 2 * post_radius, top: height }
  lantern = Area {
    left: x + reach - lantern_radius,
    right: x + reach + lantern_radius,
    bottom: height - lantern_height,
    top: height,
  }

  Lamp { x, height, reach, parts: [post, arm, lantern] }
}
