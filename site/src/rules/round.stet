// A visit to one street: the player's design, and how far its shower has got.
import ./canopy { Design }
import ./challenge { Plan }
import ./place { Place, Scene, Work, are_one_street, scene_at }
import ./puzzle { first_design, solves }
import ./reach { if_in_reach }
import ./verdict { Verdict, forecast }

pub type Phase = drafting | opening | raining | judged

// Other files can't write these fields, and every method here has to keep the claims.
pub type Round {
  pub readonly place: Place,
  pub readonly scene: Scene,
  pub readonly design: Design,
  // This is none if the design is refused.
  pub readonly forecast: Verdict?,
  pub readonly phase: Phase = :drafting,
  // The street and the design as they were when the umbrella was last opened.
  opened: Work? = none,
}
  claim @scene == scene_at(@place)
  claim @forecast == forecast(@design, @scene.street)
  // A shower only speaks for what it fell on, so no change of street or design can outlast it.
  claim @phase == :drafting or was_opened(@opened, @place, @design)
  // A design that's refused never opens.
  claim @phase == :drafting or @forecast is not none

spec fn was_opened(opened: Work?, place: Place, design: Design) -> Bool {
  opened is some(attempt) and are_one_street(attempt.place, place) and attempt.design == design
}

// `draft` is the design that was left in this street. It's passed over if it's out of reach.
pub fn Round.new(place: Place, draft: Design?) -> Round {
  claim result.place == place and result.phase == :drafting

  found = scene_at(place)
  design = if_in_reach(draft, found.street) else first_design
  Round { place, forecast: forecast(design, found.street), scene: found, design }
}

pub fn Round.work(self) -> Work { Work { place: @place, design: @design } }

pub fn Round.redesign(edit self, design: Design) {
  claim @design == design and @place == old @place and @phase == :drafting

  @design = design
  @forecast = forecast(design, @scene.street)
  @phase = :drafting
}

// Only the workshop's street can change. Anything but a new name calls off the shower.
pub fn Round.rebuild(edit self, plan: Plan) {
  require @place is :workshop(_)

  spec is_only_renamed = old @place is :workshop(before) and before.layout == plan.layout
  claim @place == :workshop(plan) and @design == old @design
  claim @phase == (if is_only_renamed { old @phase } else { :drafting })

  if not are_one_street(@place, :workshop(plan)) { @phase = :drafting }
  @place = :workshop(plan)
  @scene = scene_at(@place)
  @forecast = forecast(@design, @scene.street)
}

pub fn Round.call_off(edit self) {
  claim identical(self, Round { ..old self, phase: :drafting })

  @phase = :drafting
}

pub fn Round.is_under_way(self) -> Bool { @phase is :opening | :raining }

// Does nothing if the design is refused, or if a shower has already begun.
pub fn Round.open(edit self) {
  spec may_open = old @forecast is not none and old @phase is :drafting | :judged
  claim @place == old @place and @design == old @design
  claim @phase == (if may_open { :opening } else { old @phase })

  if @forecast is none or @is_under_way() { return }
  @opened = Work { place: @place, design: @design }
  @phase = :opening
}

// The next two do nothing to a shower that's been called off.
pub fn Round.start_rain(edit self) {
  claim identical(self, Round { ..old self, phase: @phase })
  claim @phase == (if old @phase == :opening { :raining } else { old @phase })

  if @phase == :opening { @phase = :raining }
}

pub fn Round.finish(edit self) {
  claim identical(self, Round { ..old self, phase: @phase })
  claim @phase == (if old @phase == :raining { :judged } else { old @phase })

  if @phase == :raining { @phase = :judged }
}

// What the shower found, once it's over.
pub fn Round.outcome(self) -> Verdict? {
  claim (result is not none) == (@phase == :judged)
  claim if result is not none {
    was_opened(@opened, @place, @design) and result == forecast(@design, scene_at(@place).street)
  }

  if @phase == :judged { @forecast } else { none }
}

// Only one of these can be saved as a win.
pub type Win { pub readonly place: Place, pub readonly design: Design }
  claim solves(@design, scene_at(@place).street)

pub fn Round.win(self) -> Win? {
  claim (result is not none) == (@phase == :judged and solves(@design, @scene.street))
  claim if result is some(win) {
    win.place == @place and was_opened(@opened, win.place, win.design)
  }

  if @outcome()?.is_won() == true { Win { place: @place, design: @design } } else { none }
}
