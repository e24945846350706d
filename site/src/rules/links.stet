// How links are written and read. A numbered street's has a query such as
// "street=1&frame=4_160.340_820.360". A built street is spelled out whole, in a link or in storage.
// Its layout, its name and a design are joined by "~", as in
// "0_u.8000.4800.16000.4800_dog.7300.0~SGk~4_160.340_820.360".
//
// Links that have been sent can't be changed, so neither can this spelling.
import codec
import ./atlas { StreetNumber, puzzle_at }
import ./canopy { Design }
import ./challenge { Challenge, Name, Plan }
import ./layout { Layout, Piece }
import ./puzzle { span }
import ./rain { Wind }
import ./spelling { design_from, spell }
import ./street { Figure }

// The names of a query's fields.
pub const number_field = "street"
pub const frame_field = "frame"
pub const built_field = "b"

pub data NumberedLink { number: StreetNumber, design: Design }

pub fn NumberedLink.query(self) -> Text {
  "{number_field}={@number}&{frame_field}={spell(@design)}"
}

// This takes the text of the query's two fields.
pub fn numbered_link_from(street: Str, frame: Str) -> NumberedLink? {
  number = try StreetNumber.of(try street.to_int())
  NumberedLink { number, design: try design_from(frame, puzzle_at(number).street) }
}

fn spell_piece(piece: Piece) -> Text {
  match piece {
    :umbrella(tips) => "u.{tips.from.x}.{tips.from.y}.{tips.to.x}.{tips.to.y}"
    :person(figure, x, floor) => "{figure.name}.{x}.{floor}"
    :bed(left, right, floor) => "b.{left}.{right}.{floor}"
    :lamppost(x, height, reach) => "l.{x}.{height}.{reach}"
  }
}

fn piece_from(text: Str) -> Piece? {
  (tag, rest) = text.cut('.')
  var numbers = List<Int>()
  for digits in (try rest).split('.') { numbers.push(try digits.to_int()) }
  match (tag, numbers[..]) {
    ("u", [left_x, left_y, right_x, right_y]) => :umbrella(span(left_x, left_y, right_x, right_y))
    ("b", [left, right, floor]) => :bed(left, right, floor)
    ("l", [x, height, reach]) => :lamppost(x, height, reach)
    (_, [x, floor]) => :person(try Figure.from_name(tag), x, floor)
    else => none
  }
}

fn layout_from(text: Str) -> Layout? {
  (wind, rest) = text.cut('_')
  var pieces = List<Piece>()
  for spelled in (try rest).split('_') { pieces.push(try piece_from(spelled)) }
  Layout.of(try Wind.of(try wind.to_int()), pieces)
}

// What tells one friend's street from another. It's the same for the same wind and pieces, in
// whatever order they follow the umbrella that has the handles.
pub fn key_of(layout: Layout) -> Text {
  pieces = layout.pieces.map(spell_piece)
  "{layout.wind}_{pieces[0]}_{pieces[1..].sorted().join("_")}"
}

pub fn spell_plan(plan: Plan, design: Design) -> Text {
  pieces = plan.layout.pieces.map(spell_piece).join("_")
  "{plan.layout.wind}_{pieces}~{codec.base64_url(plan.name)}~{spell(design)}"
}

// The text may have come from anywhere, so this is none unless the workshop could hold it.
pub fn plan_from(text: Str) -> (Plan, Design)? {
  [laid_out, named, drawn] = text.split('~').list() else return none
  layout = try layout_from(laid_out)
  letters = try codec.from_base64_exact(named, codec.base64_url_safe)
  name = try Name.of(try letters.utf8())
  (Plan { name, layout }, try design_from(drawn, layout.street()))
}

pub fn spell_challenge(shared: Challenge) -> Text { spell_plan(shared.plan, shared.hint) }

pub fn challenge_from(text: Str) -> Challenge? {
  (plan, hint) = try plan_from(text)
  Challenge(plan, hint) catch _ { none }
}

// `design` is the linked frame, which a link from the workshop doesn't have.
pub data BuiltLink { challenge: Challenge, design: Design? = none }

pub fn BuiltLink.query(self) -> Text { "{built_field}={spell_built_link(self)}" }

// The last word shows that nothing was cut off, since a number that's cut short is still a number.
fn spell_built_link(link: BuiltLink) -> Text {
  "{spell_challenge(link.challenge)}~{link.design.map(spell) else ""}~end"
}

pub fn built_link_from(text: Str) -> BuiltLink? {
  (shared, drawn) = (try text.strip_suffix("~end")).cut_last('~')
  found = try challenge_from(shared)
  link = BuiltLink { challenge: found, design: design_from(try drawn, found.plan.layout.street()) }

  // This turns away a frame that couldn't be read, and any spelling that the page doesn't write.
  if spell_built_link(link) == text { link } else { none }
}
