// The frames and links that the page's tests share.
import ./rules/geometry { Point }
import ./rules/helpers { at }

// Every street begins with this frame. The corners are where it has them on street 1.
pub const starting_frame = "4_270.230_730.230"
pub const starting_corners: List<Point> = [at(10_160, 6640), at(13_840, 6640)]

// This is street 1's hint.
pub const winning_frame = "4_160.340_820.360"
pub const winning_corners: List<Point> = [at(9280, 7520), at(14_560, 7680)]

pub const six_corner_frame = "3_100.200_250.300_400.330_600.330_750.300_900.200"

// A link and the page both have to escape some of its characters.
pub const dog_and_duck = "Dog & Duck <b> café?"

// Street 1 as a friend would send it, by that name and with the winning frame as its hint.
pub const dog_and_duck_link = "/?b=0_u.8000.4800.16000.4800_inventor.11400.0_duchess.7300.0"
  + "_child.14300.0_postman.16750.0_b.1800.4400.0_b.19600.22200.0"
  + "~RG9nICYgRHVjayA8Yj4gY2Fmw6k_~4_160.340_820.360~~end"

// The same, with the postman 600 mm to the right.
pub const moved_postman_link = dog_and_duck_link.replace("16750", "17350")

// The hint's second corner is 150 mm from the top, and the postman is only just under its canopy.
pub const raised_umbrella_link = "/?b=0_u.8000.10970.16000.10970_inventor.11400.0_duchess.7300.0"
  + "_child.14300.0_postman.17350.0_b.1800.4400.0_b.19600.22200.0"
  + "~Rmlyc3QgRHJvcHM~4_160.340_820.360~~end"

pub fn numbered_link(number: Int, frame: Str) -> Text { "/?street={number}&frame={frame}" }

// Adds a linked frame to a built street's link that has none.
pub fn with_linked_frame(link: Str, frame: Str) -> Text { link.replace("~~", "~{frame}~") }
