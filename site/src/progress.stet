// What the browser remembers: where the player was, their drafts, their winning umbrellas, their
// workshop and their friends' streets.
import json { Json }
import storage
import ./rules/atlas { StreetNumber }
import ./rules/canopy { Design }
import ./rules/challenge { Challenge }
import ./rules/links { challenge_from, key_of, plan_from, spell_challenge, spell_plan }
import ./rules/place { Place, Work, copy_for_workshop, scene_at }
import ./rules/puzzle { first_design }
import ./rules/round { Win }
import ./rules/spelling { any_design_from, design_from, spell }
import ./rules/street { Street }

// The designs are spelled out, and are kept by street number.
data Progress { street: Int = 1, drafts: Map<Int, Text> = Map(), wins: Map<Int, Text> = Map() }
Progress is Json

live saved = storage.slot("umbrellas", Progress {})

// Each is a plan and its design, spelled out. `copied` is what was last copied in, so that any
// difference is the maker's own work.
data SavedWorkshop { draft: Text = "", copied: Text = "" }
SavedWorkshop is Json

// A friend's street as it first arrived, and the player's designs for it. All are spelled out.
data FriendsStreet { challenge: Text, draft: Text = "", win: Text? = none }
FriendsStreet is Json

// They're kept by their layouts' keys, oldest first. The list is stored under its first name.
data Friends { streets: Map<Text, FriendsStreet> = Map() }
Friends is Json { streets as "gifts" }

// Which street the player is in. The number of a numbered one is in `Progress`.
pub type Bookmark = numbered | workshop | friends(key: Text)
Bookmark is Json

// These have their own slots, since a tab that's still on an older release would drop them from
// `Progress`.
live saved_workshop = storage.slot("umbrellas-workshop", SavedWorkshop {})
live friends = storage.slot("umbrellas-friends", Friends {})
live last_bookmark = storage.slot("umbrellas-bookmark", Bookmark.numbered)
live tab_bookmark = storage.slot<Bookmark?>("umbrellas-tab", none, area: :tab, shows_notice: false)

const first_workshop = copy_for_workshop(scene_at(:numbered(1)), first_design)

fn workshop_from(spelled: Str) -> Work {
  (plan, design) = plan_from(spelled) else return first_workshop
  Work { place: :workshop(plan), design }
}

pub live workshop = workshop_from(@saved_workshop.value.draft)
pub live has_own_work = @workshop != workshop_from(@saved_workshop.value.copied)

pub live solved: List<StreetNumber> = @saved.value.wins.keys().filter_map(it => StreetNumber.of(it))

pub fn last_visited() -> StreetNumber { StreetNumber.of(@saved.value.street) else 1 }

fn key_for(shared: Challenge) -> Text { key_of(shared.plan.layout) }

// The newest is first.
pub live friends_keys = @friends.value.streets.keys().reversed()

pub fn kept(key: Str) -> Challenge? {
  challenge_from(try @friends.value.streets.get(key)?.challenge)
}

// Keeps a street that has arrived by a link, unless it's known. Returns it as it first arrived.
pub fn receive(shared: Challenge) -> Challenge {
  key = key_for(shared)
  if kept(key) is some(first) { return first }
  @friends.change(it => it.streets[key] = FriendsStreet { challenge: spell_challenge(shared) })
  shared
}

pub fn forget(key: Str) {
  @friends.change(it => it.streets.retain((other, _) => other != key))
}

// This does nothing if the street has been forgotten.
fn change_friends_street(shared: Challenge, make_change: pure fn(edit FriendsStreet)) {
  key = key_for(shared)
  @friends.change(it => {
    if edit it.streets.get(key) is some(found) { make_change(edit found) }
  })
}

pub fn bookmark_for(at: Place) -> Bookmark {
  match at {
    :numbered(_) => :numbered
    :workshop(_) => :workshop
    :friends(shared) => :friends(key_for(shared))
  }
}

pub fn last_place() -> Place {
  match @tab_bookmark.value else @last_bookmark.value {
    :numbered => :numbered(last_visited())
    :workshop => @workshop.place
    :friends(key) => if kept(key) is some(shared) {
      :friends(shared)
    } else {
      :numbered(last_visited())
    }
  }
}

pub fn keep_in_tab(bookmark: Bookmark) { @tab_bookmark.set(bookmark) }

// The design that was left at a place. Only the place's street can say whether it's in reach, and
// making up a street is too slow to do here as well.
pub fn draft(at: Place) -> Design? {
  match at {
    :numbered(number) => any_design_from(try @saved.value.drafts.get(number))
    :workshop(_) => @workshop.design
    :friends(shared) => any_design_from(try @friends.value.streets.get(key_for(shared))?.draft)
  }
}

// A street on the map, by what its win is saved under.
pub type MapEntry = numbered(StreetNumber) | friends(key: Text)

pub fn winner(entry: MapEntry, street: Street) -> Design? {
  spelled = match entry {
    :numbered(number) => try @saved.value.wins.get(number)
    :friends(key) => try @friends.value.streets.get(key)?.win
  }

  design_from(spelled, street)
}

// The street that's left counts too, since another tab may have gone elsewhere in the meantime.
pub fn save_visit(from: Place, to: Place) {
  if (if to is :numbered(_) { to } else { from }) is :numbered(number) {
    @saved.change(it => it.street = number)
  }

  @last_bookmark.set(bookmark_for(to))
}

pub fn save_draft(work: Work) {
  match work.place {
    :numbered(number) => @saved.change(it => it.drafts[number] = spell(work.design))
    :workshop(plan) => @saved_workshop.change(it => it.draft = spell_plan(plan, work.design))
    :friends(shared) => change_friends_street(shared, it => it.draft = spell(work.design))
  }
}

pub fn replace_workshop(work: Work) {
  save_draft(work)
  @saved_workshop.change(it => it.copied = it.draft)
}

pub fn save_win(win: Win, is_own: Bool) {
  match win.place {
    :numbered(number) =>
      @saved.change(it => it.wins[number] = win_to_keep(it.wins.get(number), win, is_own))
    :workshop(_) => {}
    :friends(shared) =>
      change_friends_street(shared, it => it.win = win_to_keep(it.win, win, is_own))
  }
}

// Someone else's design solves a street, but never takes the place of a win that's already saved.
fn win_to_keep(earlier: Text?, win: Win, is_own: Bool) -> Text {
  if not is_own and earlier is some(spelled) { spelled } else { spell(win.design) }
}
