// A street that someone has built, and what it takes to share it.
import unicode
import ./canopy { Design }
import ./layout { Layout }
import ./puzzle { first_design, solves }
import ./reach { is_in_reach }

pub const longest_name = 30

// The workshop's field has one line, so no name that it gives has a line break.
pub type Name = Text
  where it.char_count() <= longest_name
    and not unicode.trim(it).is_empty()
    and not (it.has('\n') or it.has('\r'))

pub data Plan { name: Name, layout: Layout }

pub type Flaw = not_won | too_easy

// Only one of these can be put in a link, or come out of one.
pub type Challenge { pub readonly plan: Plan, pub readonly hint: Design }
  // Its hint wins it, and can be traced.
  claim solves(@hint, @plan.layout.street()) and is_in_reach(@hint.frame, @plan.layout.first_span())
  // A friend has something to do.
  claim not solves(first_design, @plan.layout.street())

pub fn Challenge.new(plan: Plan, hint: Design) -> Challenge {
  spec is_won =
    solves(hint, plan.layout.street()) and is_in_reach(hint.frame, plan.layout.first_span())
  claim succeeds == (is_won and not solves(first_design, plan.layout.street()))
  claim if succeeds { result.plan == plan and result.hint == hint }

  built = plan.layout.street()
  if not (is_in_reach(hint.frame, plan.layout.first_span()) and solves(hint, built)) {
    fail Flaw.not_won
  }

  if solves(first_design, built) { fail Flaw.too_easy }
  Challenge { plan, hint }
}
