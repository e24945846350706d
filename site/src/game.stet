// Which street is being played, the player's design for it, and its shower.
import ./progress
import ./rules/frame
import ./rules/geometry { Point }
import ./rules/layout { Kind }
import ./rules/place { Place, Work }
import ./rules/reach { if_in_reach }
import ./rules/round { Round }

pub var round = resume(progress.last_place())

// The player's own work, as it's saved. Another is shown during a drag, or after following a
// link.
pub var draft = @round.work()

pub live place = @round.place
pub live scene = @round.scene
pub live street = @scene.street
pub live work = @round.work()

// Each of these is none anywhere else.
pub live number = if @place is :numbered(at) { some(at) } else { none }
pub live plan = if @place is :workshop(built) { some(built) } else { none }

pub live design = @round.design
pub live umbrellas = @street.spans.size
pub live segment_count = @design.segment_count(@umbrellas)

// The frame is edited on the first umbrella, and any others follow it.
pub live span = @street.spans[0]

// A grip means the same piece only for as long as these stay the same.
pub live piece_kinds: List<Kind> = @plan?.layout.pieces.map(it => it.kind()) else []

// A struck lamppost and the shelter show at once, and the rest of this waits for the shower.
pub live forecast = @round.forecast
pub live is_refused = @forecast is none

// Another tab may have changed this since `draft` was taken from it.
pub live saved_draft: Work? = if @plan is none {
  if_in_reach(progress.draft(@place), @street).map(it => { Work { place: @place, design: it } })
} else {
  progress.workshop
}

pub live bookmark = progress.bookmark_for(@place)

task stay_put {
  restart on @bookmark

  progress.keep_in_tab(@bookmark)
}

// Where one of the frame's corners is in the street.
pub fn corner_at(index: Int) -> Point { frame.place(@design.frame.corners()[index], @span) }

fn resume(at: Place) -> Round { Round(at, progress.draft(at)) }

pub fn go_to(destination: Place) {
  progress.save_visit(@place, destination)
  @round = resume(destination)
  @draft = @work
}

pub fn set_work(changed: Work) {
  if changed.place != @place {
    :workshop(rebuilt) = changed.place else panic("that's another street's work")
    @round.rebuild(rebuilt)
    if changed.design == @design { return }
  }

  @round.redesign(changed.design)
}

pub fn save_draft(changed: Work) {
  @draft = changed
  progress.save_draft(changed)
}

// Takes up the draft that another tab has saved for this street. Returns false if there's no news.
pub fn take_newer_draft() -> Bool {
  newer = @saved_draft else return false
  if newer == @draft { return false }
  @draft = newer
  true
}

pub fn open_umbrella() { @round.open() }

pub fn start_rain() { @round.start_rain() }

pub fn finish_shower() {
  @round.finish()
  if @round.win() is some(win) { progress.save_win(win, win.design == @draft.design) }
}

pub fn call_off_shower() { @round.call_off() }
