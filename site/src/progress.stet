// What the browser remembers: where the player was, their drafts, and their winning umbrellas.
import json { Json }
import storage
import ./rules/atlas { StreetNumber }
import ./rules/canopy { Design }
import ./rules/round { Win }
import ./rules/spelling { design_from, spell }
import ./rules/street { Street }

// The designs are spelled out, and are kept by street number.
data Progress { street: Int = 1, drafts: Map<Int, Text> = Map(), wins: Map<Int, Text> = Map() }
Progress is Json

live saved = storage.slot("umbrellas", Progress {})

pub live solved: List<StreetNumber> = @saved.value.wins.keys().filter_map(it => StreetNumber.of(it))

pub fn last_visited() -> StreetNumber { StreetNumber.of(@saved.value.street) else 1 }

pub fn draft(number: StreetNumber) -> Text { @saved.value.drafts.get(number) else "" }

pub fn winner(number: StreetNumber, street: Street) -> Design? {
  design_from(try @saved.value.wins.get(number), street)
}

pub fn save_visit(number: StreetNumber) { @saved.change(it => it.street = number) }

pub fn save_draft(number: StreetNumber, design: Design) {
  @saved.change(it => it.drafts[number] = spell(design))
}

// Someone else's design solves a street, but never takes the place of a win that's already saved.
pub fn save_win(win: Win, is_own: Bool) {
  @saved.change(it => {
    if is_own or not it.wins.has(win.number) { it.wins[win.number] = spell(win.design) }
  })
}
