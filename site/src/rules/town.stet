// The streets that were laid out by hand, in the order that they're played.
import ./puzzle { Puzzle, design, span }
import ./street { Street, bed, lamp, person }

pub const town: List<Puzzle> = [
  Puzzle {
    name: "First Drops",
    story: "The umbrella is too small for this crowd. Pull its corners up and out, and it will spill past its own tips.",
    street: Street {
      spans: [span(8000, 4800, 16_000, 4800)],
      people: [
        person(:inventor, 11_400), person(:duchess, 7300), person(:child, 14_300),
        person(:postman, 16_750),
      ],
      beds: [bed(1800, 4400), bed(19_600, 22_200)],
    },
    hint: design([(160, 340), (820, 360)], 4),
  },
  Puzzle {
    name: "Dog Leg Lane",
    story: "The dog has wandered off and won't come back. Lean the umbrella his way.",
    street: Street {
      spans: [span(6000, 4800, 14_000, 4800)],
      people: [
        person(:inventor, 9400), person(:baker, 6900), person(:postman, 13_400),
        person(:dog, 15_400),
      ],
      beds: [bed(1800, 4600), bed(18_000, 21_000)],
    },
    hint: design([(470, 290), (1030, 370)], 4),
  },
  Puzzle {
    name: "The Duchess's Balcony",
    story: "Shelter only counts if it's overhead, and the duchess is up on her balcony.",
    street: Street {
      spans: [span(7500, 4200, 16_500, 4200)],
      people: [
        person(:inventor, 11_400),
        person(:duchess, 9900, floor: 7000),
        person(:child, 6700),
        person(:postman, 16_000),
      ],
      beds: [bed(1800, 4400), bed(18_200, 21_000)],
      lamps: [lamp(22_400, 5200)],
    },
    hint: design([(130, 400), (600, 300)], 3),
  },
  Puzzle {
    name: "Windy Corner",
    story: "The rain comes in at a slant here, and it gets at feet as well as hats.",
    street: Street {
      wind: 4,
      spans: [span(7000, 5500, 14_000, 5500)],
      people: [
        person(:inventor, 9900), person(:child, 7900), person(:duchess, 14_300),
        person(:postman, 17_400),
      ],
      beds: [bed(3200, 5800), bed(20_000, 22_600)],
      lamps: [lamp(2000, 5200)],
    },
    hint: design([(-30, 380), (600, 420)], 4),
  },
  Puzzle {
    name: "Twin Crescent",
    story: "Two umbrellas unfold from the one frame. Leave a gap between them for the tulips.",
    street: Street {
      spans: [span(4000, 4500, 9500, 4500), span(15_000, 5000, 20_000, 5000)],
      people: [
        person(:inventor, 6150), person(:duchess, 16_900), person(:child, 3750),
        person(:postman, 10_100), person(:dog, 20_300),
      ],
      beds: [bed(11_500, 13_400)],
      lamps: [lamp(22_400, 7500)],
    },
    hint: design([(400, 380), (980, 330)], 4),
  },
  Puzzle {
    name: "Lamplighter's Row",
    story: "No part of the canopy may touch a lamppost, however small that part is.",
    street: Street {
      spans: [span(7000, 4500, 17_000, 4500)],
      people: [
        person(:inventor, 11_400),
        person(:baker, 13_200, floor: 7200),
        person(:postman, 8400),
        person(:dog, 17_200),
      ],
      beds: [bed(2000, 4600), bed(19_400, 22_400)],
      lamps: [lamp(5600, 8600, reach: 1700), lamp(14_800, 6000)],
    },
    hint: design([(320, 80), (370, 460), (760, 320)], 3),
  },
  Puzzle {
    name: "Window Box Walk",
    story: "Go over the balconies and under the window box. You'll need to add a corner.",
    street: Street {
      spans: [span(6500, 5500, 17_500, 5500)],
      people: [
        person(:inventor, 11_400),
        person(:duchess, 8500, floor: 6000),
        person(:baker, 15_500, floor: 5800),
        person(:child, 7000),
        person(:dog, 16_700),
      ],
      beds: [bed(2000, 4700), bed(11_300, 12_700, floor: 7200), bed(19_300, 22_000)],
    },
    hint: design([(190, 260), (500, -30), (800, 260)], 3),
  },
  Puzzle {
    name: "All the Way Down",
    story: "Three umbrellas, each smaller than the last, and very little room between them.",
    street: Street {
      spans: [
        span(3500, 6000, 10_500, 6000), span(14_700, 4300, 18_300, 4300),
        span(21_100, 2800, 22_900, 2800),
      ],
      people: [
        person(:inventor, 6400),
        person(:duchess, 15_900),
        person(:child, 21_400),
        person(:baker, 5000, floor: 8800),
        person(:postman, 11_300),
        person(:dog, 14_400),
      ],
      beds: [bed(12_450, 13_350), bed(19_450, 20_300)],
    },
    hint: design([(90, 360), (710, 400)], 4),
  },
  Puzzle {
    name: "Crooked Hill",
    story: "The umbrella is on a tilt, and the wind has swung round.",
    street: Street {
      wind: -2,
      spans: [span(7500, 4000, 17_500, 7500)],
      people: [
        person(:inventor, 11_900),
        person(:baker, 9300, floor: 6200),
        person(:child, 16_200, floor: 7800),
        person(:postman, 6600),
        person(:dog, 15_200),
      ],
      beds: [bed(1500, 4200), bed(12_100, 13_400, floor: 8000), bed(17_600, 20_400)],
      lamps: [lamp(21_200, 10_000, reach: -1900)],
    },
    hint: design([(140, 300), (540, -60), (920, 220)], 4),
  },
  Puzzle {
    name: "Steeple Square",
    story: "This one wants a spire in the middle, and a low shoulder on each side.",
    street: Street {
      spans: [span(5000, 4500, 19_000, 4500)],
      people: [
        person(:inventor, 11_400),
        person(:duchess, 12_000, floor: 9000),
        person(:postman, 4850),
        person(:baker, 19_150),
        person(:child, 14_500),
      ],
      beds: [
        bed(800, 3000),
        bed(6300, 8200, floor: 8700),
        bed(15_800, 17_700, floor: 8700),
        bed(21_000, 23_200),
      ],
      lamps: [lamp(7400, 5500), lamp(16_600, 5500)],
    },
    hint: design([(100, 200), (440, 90), (440, 480), (600, 80), (920, 200)], 3),
  },
  Puzzle {
    name: "Gale Street",
    story: "A dip in one umbrella is a dip in both.",
    street: Street {
      wind: -3,
      spans: [span(5500, 4500, 11_000, 5500), span(16_000, 6500, 21_500, 5000)],
      people: [
        person(:inventor, 7650),
        person(:postman, 18_150),
        person(:dog, 3900),
        person(:duchess, 14_700),
        person(:child, 17_000, floor: 7000),
        person(:baker, 19_700),
      ],
      beds: [bed(11_100, 12_700), bed(18_900, 19_900, floor: 7700), bed(22_100, 23_600)],
      lamps: [lamp(13_400, 7000)],
    },
    hint: design([(10, 360), (400, -140), (750, 190)], 3),
  },
  Puzzle {
    name: "The Patent Office",
    story: "The examiners have put everything in your way at once.",
    street: Street {
      wind: 2,
      spans: [span(6000, 5000, 18_000, 5000)],
      people: [
        person(:inventor, 11_400),
        person(:duchess, 8600, floor: 7600),
        person(:baker, 16_200, floor: 7600),
        person(:child, 6900),
        person(:postman, 19_200),
        person(:dog, 14_000),
      ],
      beds: [bed(1000, 3000), bed(12_000, 13_300, floor: 8800), bed(21_400, 23_400)],
      lamps: [lamp(3700, 10_800, reach: 1200), lamp(8800, 6200), lamp(16_000, 5200)],
    },
    hint: design([(-20, 150), (290, 320), (460, 10), (950, 330)], 3),
  },
]
