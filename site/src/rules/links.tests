import ./arranging { Grip }
import ./helpers { at }
import ./puzzle { first_design }
import ./town { town }

// Street 1, by the name of "Dog & Duck <b> café?", with its own hint.
const sample = "0_u.8000.4800.16000.4800_inventor.11400.0_duchess.7300.0_child.14300.0"
  + "_postman.16750.0_b.1800.4400.0_b.19600.22200.0~RG9nICYgRHVjayA8Yj4gY2Fmw6k_~4_160.340_820.360~~end"

fn shared(street_index: Int, name: Name) -> Challenge {
  found = town[street_index]
  Challenge(Plan { name, layout: Layout.copied_from(found.street) }, found.hint) catch _ {
    panic("it can't be shared")
  }
}

// If this fails, the links that players have sent no longer open. Don't copy in the new value.
test "a link is spelled as it was released" {
  link = BuiltLink { challenge: shared(0, "Dog & Duck <b> café?") }
  expect spell_built_link(link) == sample and built_link_from(sample) == link
}

test "a numbered street's link is spelled as it was released" {
  link = NumberedLink { number: 1, design: town[0].hint }
  expect link.query() == "street=1&frame=4_160.340_820.360"
  expect numbered_link_from("1", "4_160.340_820.360") == link
}

test "a numbered street's link is turned away without a street, or a frame that's in reach there" {
  for (street, frame) in [
    ("", "3_500.300"), ("0", "3_500.300"), ("1000", "3_500.300"), ("1", ""), ("1", "3_500.-600"),
  ] {
    expect numbered_link_from(street, frame) is none
  }
}

test "every street in town reads back from a link, with a frame or without" {
  for i, found in town {
    link = BuiltLink { challenge: shared(i, "Mine"), design: each(none, some(first_design)) }
    expect built_link_from(spell_built_link(link)) == link
    expect link.challenge.plan.layout.street() == found.street
  }
}

test "a name has 1 to 30 characters, on one line" {
  for name in ["x", " ~_%+#&=/\" ", "é".repeat(30), "🌂".repeat(30)] {
    expect built_link_from(spell_built_link(BuiltLink {
      challenge: shared(0, Name(name)),
    }))?.challenge.plan.name == name
  }

  for name in ["", "  ", "x".repeat(31), "a\nb"] {
    expect built_link_from(sample.replace("RG9nICYgRHVjayA8Yj4gY2Fmw6k_", codec.base64_url(name)))
      is none
  }
}

test "a link that's cut short anywhere is turned away" {
  whole = each(sample, sample.replace("~~", "~3_500.300~"))
  expect built_link_from(whole) is not none
  for size in 0..whole.size { expect built_link_from(whole.first_bytes(size)) is none }
}

const four_dogs = "_dog.9000.0_dog.10000.0_dog.12000.0_dog.13000.0"

test "a link is turned away if the workshop couldn't have shared it" {
  expect built_link_from(sample.replace("_b.1800", "{four_dogs}_b.1800")) is not none
  for (part, other) in [
    ("0_u", "3_u"),  // The hint loses.
    ("0_u", "6_u"),
    ("0_u", "+0_u"),
    ("_b.1800", "{four_dogs}_dog.11000.0_b.1800"),
    ("_duchess.7300.0_child.14300.0_postman.16750.0", ""),  // The starting frame wins.
    ("child", "cat"),
    ("child.14300.0", "child.14300.0.0"),
    ("child.14300", "child.9223372036854775807"),
    ("b.1800.4400", "b.1800.2299"),
    ("RG9n", "_G9n"),  // The name isn't UTF-8.
    ("4_160.340_820.360", "4_160.340_300.350_500.350_820.360"),  // The hint won't open.
    ("~~", "~3_500.-600~"),  // The linked frame is under the pavement.
    ("~~", "~~~"),
  ] {
    expect sample.contains(part) and built_link_from(sample.replace(part, other)) is none
  }
}

type Pull = Int where -30_000 <= it <= 30_000

// A plan that didn't read back would be lost at the next reload.
test "whatever a maker builds reads back as it was" (
  name: Text,
  wind: Wind,
  pulls: List<(u8, u8, Pull, Pull)>,
) {
  var layout = Layout.copied_from(town[10].street).with_wind(wind)
  for (piece_pick, part_pick, x, y) in pulls {
    piece = Int(piece_pick) % layout.pieces.size
    parts = arranging.parts_of(layout.pieces[piece])
    grip = Grip { piece, part: parts[Int(part_pick) % parts.size] }
    layout = arranging.moved(layout, grip, at(x, y), town[10].hint.frame)
  }

  plan = Plan { name: Name.of(name) else "Mine", layout }
  expect plan_from(spell_plan(plan, town[10].hint)) == (plan, town[10].hint)
}

// These are alike enough to be confused, if a key left anything out.
const lookalikes: List<Piece> = [
  :umbrella(span(8000, 4800, 16_000, 4800)),
  :umbrella(span(8000, 4800, 16_000, 4801)),
  :person(:dog, 2000, 3000),
  :person(:child, 2000, 3000),
  :person(:dog, 3000, 2000),
  :bed(2000, 3000, 0),
  :lamppost(2000, 3000, 0),
]

test "two layouts have one key exactly when they have the same wind, handles and pieces" {
  var layouts = List<Layout>()
  for handles in lookalikes[..2] {
    for second in lookalikes {
      for third in lookalikes {
        for wind in [1, -1] {
          layouts.push(Layout.of(Wind(wind), [handles, second, third, lookalikes[2]]) else continue)
        }
      }
    }
  }

  keys = layouts.map(key_of)
  expect layouts.size == 2 * 7 * 7 * 2
  for i, a in layouts {
    for j, b in layouts {
      have_same_pieces = lookalikes.all(
        piece => a.pieces.count(it => it == piece) == b.pieces.count(it => it == piece)
      )
      expect (keys[i] == keys[j])
        == (a.wind == b.wind and a.pieces[0] == b.pieces[0] and have_same_pieces)
    }
  }
}
