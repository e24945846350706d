import ./helpers { segment }

const handles = Piece.umbrella(segment(8000, 4800, 16_000, 4800))
const someone = Piece.person(:inventor, 11_400, 0)

fn is_allowed(pieces: [Piece]) -> Bool { Layout.of(0, pieces) is not none }

// In each pair, the first is just at a limit, and the second is a millimeter past it.
const edges: List<(Piece, Piece)> = [
  (:person(:postman, 23_650, 0), :person(:postman, 23_651, 0)),
  (:person(:dog, 475, 0), :person(:dog, 474, 0)),
  (:person(:child, 900, 12_750), :person(:child, 900, 12_751)),
  (:person(:child, 900, 0), :person(:child, 900, -1)),
  (:bed(1800, 2300, 0), :bed(1800, 2299, 0)),
  (:bed(0, 24_000, 13_600), :bed(0, 24_000, 13_601)),
  (:bed(0, 24_000, 0), :bed(-1, 24_000, 0)),
  (:bed(0, 24_000, 0), :bed(0, 24_001, 0)),
  (:lamppost(5000, 2000, 0), :lamppost(5000, 1999, 0)),
  (:lamppost(5000, 14_000, 2000), :lamppost(5000, 14_001, 2000)),
  (:lamppost(5000, 6000, -2000), :lamppost(5000, 6000, -2001)),
  (:lamppost(60, 6000, 2000), :lamppost(59, 6000, 2000)),
  (:lamppost(23_000, 6000, 720), :lamppost(23_000, 6000, 721)),
  (:umbrella(segment(0, 0, 1500, 14_000)), :umbrella(segment(0, 0, 1499, 14_000))),
  (:umbrella(segment(0, 0, 24_000, 14_000)), :umbrella(segment(0, 0, 24_000, 14_001))),
]

test "a piece may be at a limit, but not past it" {
  for (at_limit, past_it) in edges {
    layout = Layout.of(0, [handles, someone, at_limit]) else panic("it's refused")
    expect Layout.copied_from(layout.street()).pieces.has(at_limit)
    expect not is_allowed([handles, someone, past_it])
  }
}

test "there are 1 to 8 people, up to 5 beds, up to 4 lampposts and 1 to 3 umbrellas" {
  (piece, most_added) =
    each((someone, 7), (Piece.bed(0, 500, 0), 5), (Piece.lamppost(900, 2000, 0), 4), (handles, 2))
  for added in 0..10 {
    expect is_allowed([handles, someone] + List.filled(added, piece)) == (added <= most_added)
  }

  expect not (is_allowed([]) or is_allowed([handles]) or is_allowed([someone, handles]))
}

// The starting frame's corners are 1840 mm above tips that are 8 m apart.
test "the first umbrella keeps the starting frame in reach" {
  expect is_allowed([:umbrella(segment(8000, 12_010, 16_000, 12_010)), someone])
  expect not is_allowed([:umbrella(segment(8000, 12_011, 16_000, 12_011)), someone])
}

test "no piece makes the check or its street panic" (piece: Piece, wind: Wind) {
  if Layout.of(wind, [handles, someone, piece]) is some(layout) {
    expect layout.street().wind == wind
  }
}
