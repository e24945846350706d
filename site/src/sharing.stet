// Links that carry a street and a design to a friend.
import browser
import icons { Icon }
import router
import widgets/toasts
import ./editing/history
import ./game
import ./progress
import ./rules/atlas { StreetNumber }
import ./rules/challenge { Challenge, Flaw }
import ./rules/links { Link, link_from, spell_link }
import ./rules/spelling { design_from, spell }
import ./travel
import ./trial

pub view ShareButton() {
  <button
    class="ghost icon"
    aria-label="Copy a link to this umbrella"
    data-tip="Copy a link to this umbrella"
    on.click={copy_link()}
  >
    <Icon name={icons.link}/>
  </button>
}

// A link's query, for the street that's shown. From the workshop it carries no linked frame, since
// the frame there is the answer.
fn query() -> Text {
  match game.place {
    :numbered(number) => "street={number}&frame={spell(game.design)}"
    :friends(shared) => "b={spell_link(Link { challenge: shared, design: game.design })}"
    :workshop(plan) => {
      if not trial.is_won { fail Flaw.not_won }
      "b={spell_link(Link { challenge: Challenge(plan, game.design) })}"
    }
  }
}

table excuse(flaw: Flaw) -> Str {
  :not_won  => "Win your street first."
  :too_easy => "Too easy: the starting umbrella wins this street."
}

// This stands for the clipboard, so that a test can refuse a link.
pub port Copier {
  write(link: Str) within forever -> copied | refused
}

pub data BrowserCopier {}

pub BrowserCopier is Copier {
  fn write(self, link: Str) -> Copier.write {
    if await Clipboard.write(link) { :copied } else { :refused }
  }
}

// A toast that has a button goes when its caller is stopped, so each press replaces the last link.
pub action copy_link() {
  restart if running

  asked = query() catch flaw { return toasts.show(excuse(flaw)) }
  link = "{window.location.origin}/?{asked}"
  while await Copier.write(link) is not :copied {
    message = "This browser wouldn't copy the link. It's {link}"
    if not await toasts.show_with_button(message, "Try again", kind: :error, duration: 0s) {
      return
    }
  }

  toasts.show("The link is copied.", kind: :success)
}

task follow_link {
  street = router.query("street") else return
  spelled = router.query("frame") else ""

  // If the link stayed in the address, a reload would put it back over the player's own changes.
  router.replace("/")
  if not show_shared(street, spelled) {
    toasts.show("That link doesn't hold an umbrella. Part of it may be missing.", kind: :error)
  }
}

fn show_shared(street: Str, spelled: Str) -> Bool {
  number = StreetNumber.of(street.to_int() else 0) else return false
  design = design_from(spelled, atlas.puzzle_at(number).street) else return false
  travel.visit(:numbered(number))
  history.show_unsaved_as_step(design)
  true
}

task follow_built_link {
  spelled = router.query("b") else return
  router.replace("/")
  link = link_from(spelled)
    else return toasts.show("That link doesn't hold a street that can be played.", kind: :error)

  travel.visit(:friends(progress.receive(link.challenge)))
  if link.design is some(design) { history.show_unsaved_as_step(design) }
}
