// Where the player can be, and what's shown there.
import ./atlas { StreetNumber, puzzle_at }
import ./canopy { Design }
import ./challenge { Challenge, Name, Plan }
import ./frame { Frame }
import ./layout { Layout }
import ./street { Street }

pub type Place = numbered(StreetNumber) | workshop(Plan) | friends(Challenge)

// A design, with the place that it's for. In the workshop, the player changes both.
pub data Work { place: Place, design: Design }

pub fn Work.with_design(self, design: Design) -> Work { Work { ..self, design } }

pub fn Work.with_frame(self, shape: Frame) -> Work {
  @with_design(Design { ..@design, frame: shape })
}

// Only the workshop has the controls that lead to the next three.
pub fn Work.plan(self) -> Plan {
  :workshop(plan) = @place else panic("only the workshop's street can be changed")
  plan
}

pub fn Work.with_plan(self, plan: Plan) -> Work { Work { ..self, place: :workshop(plan) } }

pub fn Work.with_layout(self, layout: Layout) -> Work { @with_plan(Plan { ..@plan(), layout }) }

// The workshop has no hint.
pub data Scene { name: Text, story: Text = "", street: Street, hint: Design? = none }

pub fn scene_at(place: Place) -> Scene {
  claim if place is :numbered(number) { result.street == puzzle_at(number).street }
  claim if place is :workshop(plan) { result.street == plan.layout.street() }
  claim if place is :friends(shared) {
    result.street == shared.plan.layout.street() and result.hint == shared.hint
  }

  match place {
    :numbered(number) => {
      found = puzzle_at(number)
      Scene { name: found.name, story: found.story, street: found.street, hint: found.hint }
    }
    :workshop(plan) => Scene { name: plan.name, street: plan.layout.street() }
    :friends(shared) => Scene {
      name: shared.plan.name,
      story: "Someone built this street, and won it before they sent it to you.",
      street: shared.plan.layout.street(),
      hint: shared.hint,
    }
  }
}

// A new name doesn't make the workshop's street another street.
pub fn are_one_street(a: Place, b: Place) -> Bool {
  claim result
    == (a == b
      or (a is :workshop(one)
        and b is :workshop(other)
        and b == :workshop(Plan { ..one, name: other.name })))

  if a is :workshop(one) and b is :workshop(other) { one.layout == other.layout } else { a == b }
}

pub fn copy_for_workshop(scene: Scene, design: Design) -> Work {
  plan = Plan { name: Name(scene.name), layout: Layout.copied_from(scene.street) }
  Work { place: :workshop(plan), design }
}
