// A visit to one street: the player's design, and how far its shower has got.
import ./atlas { StreetNumber, puzzle_at }
import ./canopy { Design }
import ./puzzle { Puzzle, first_design, solves }
import ./spelling { design_from }
import ./verdict { Verdict, forecast }

pub type Phase = drafting | opening | raining | judged

// What a shower falls on.
data Attempt { number: StreetNumber, design: Design }

// Other files can't write these fields, and every method here has to keep the claims.
pub type Round {
  pub readonly number: StreetNumber,
  pub readonly puzzle: Puzzle,
  pub readonly design: Design,
  // This is none if the design is refused.
  pub readonly forecast: Verdict?,
  pub readonly phase: Phase = :drafting,
  // The street and the design as they were when the umbrella was last opened.
  opened: Attempt? = none,
}
  claim @puzzle == puzzle_at(@number)
  claim @forecast == forecast(@design, @puzzle.street)
  // A shower only speaks for what it fell on, so no change of street or design can outlast it.
  claim @phase == :drafting or @opened == Attempt { number: @number, design: @design }
  // A design that's refused never opens.
  claim @phase == :drafting or @forecast is not none

// `draft` is the design that was left in this street, spelled out, or else any other text.
pub fn Round.new(number: StreetNumber, draft: Str) -> Round {
  claim result.number == number and result.phase == :drafting

  found = puzzle_at(number)
  design = design_from(draft, found.street) else first_design
  Round { number, forecast: forecast(design, found.street), puzzle: found, design }
}

pub fn Round.redesign(edit self, design: Design) {
  claim @design == design and @number == old @number and @phase == :drafting

  @design = design
  @forecast = forecast(design, @puzzle.street)
  @phase = :drafting
}

pub fn Round.call_off(edit self) {
  claim identical(self, Round { ..old self, phase: :drafting })

  @phase = :drafting
}

pub fn Round.is_under_way(self) -> Bool { @phase is :opening | :raining }

// Does nothing if the design is refused, or if a shower has already begun.
pub fn Round.open(edit self) {
  spec may_open = old @forecast is not none and old @phase is :drafting | :judged
  claim @number == old @number and @design == old @design
  claim @phase == (if may_open { :opening } else { old @phase })

  if @forecast is none or @is_under_way() { return }
  @opened = Attempt { number: @number, design: @design }
  @phase = :opening
}

// The next two do nothing to a shower that's been called off.
pub fn Round.start_rain(edit self) {
  claim identical(self, Round { ..old self, phase: @phase })
  claim @phase == (if old @phase == :opening { :raining } else { old @phase })

  if @phase == :opening { @phase = :raining }
}

pub fn Round.finish(edit self) {
  claim identical(self, Round { ..old self, phase: @phase })
  claim @phase == (if old @phase == :raining { :judged } else { old @phase })

  if @phase == :raining { @phase = :judged }
}

// What the shower found, once it's over.
pub fn Round.outcome(self) -> Verdict? {
  claim (result is not none) == (@phase == :judged)
  claim if result is not none {
    @opened is some(attempt)
      and result == forecast(attempt.design, puzzle_at(attempt.number).street)
  }

  if @phase == :judged { @forecast } else { none }
}

// Only one of these can be saved as a win.
pub type Win { pub readonly number: StreetNumber, pub readonly design: Design }
  claim solves(@design, puzzle_at(@number).street)

pub fn Round.win(self) -> Win? {
  claim (result is not none) == (@phase == :judged and solves(@design, @puzzle.street))
  claim if result is some(win) {
    @opened == Attempt { number: win.number, design: win.design }
  }

  if @outcome()?.is_won() == true { Win { number: @number, design: @design } } else { none }
}
