// Links that carry a street and a design to a friend.
import browser
import icons { Icon }
import router
import widgets/toasts
import ./editing/history
import ./game
import ./progress
import ./rules/challenge { Challenge, Flaw }
import ./rules/links { BuiltLink, NumberedLink, built_link_from, numbered_link_from }
import ./travel
import ./trial

pub view ShareButton() {
  <button
    class="ghost icon"
    aria-label="Copy a link to this umbrella"
    data-tip="Copy a link to this umbrella"
    on.click={copy_link()}
  >
    <Icon name={icons.link}/>
  </button>
}

// A link's query, for the street that's shown. From the workshop it carries no linked frame, since
// the frame there is the answer.
fn query() -> Text {
  match game.place {
    :numbered(number) => NumberedLink { number, design: game.design }.query()
    :friends(shared) => BuiltLink { challenge: shared, design: game.design }.query()
    :workshop(plan) => {
      if not trial.is_won { fail Flaw.not_won }
      BuiltLink { challenge: Challenge(plan, game.design) }.query()
    }
  }
}

table excuse(flaw: Flaw) -> Str {
  :not_won  => "Win your street first."
  :too_easy => "Too easy: the starting umbrella wins this street."
}

// This stands for the clipboard, so that a test can refuse a link.
pub port Copier {
  write(link: Str) within forever -> copied | refused
}

pub data BrowserCopier {}

pub BrowserCopier is Copier {
  fn write(self, link: Str) -> Copier.write {
    if await Clipboard.write(link) { :copied } else { :refused }
  }
}

// A toast that has a button goes when its caller is stopped, so each press replaces the last link.
pub action copy_link() {
  restart if running

  asked = query() catch flaw { return toasts.show(excuse(flaw)) }
  link = "{window.location.origin}/?{asked}"
  while await Copier.write(link) is not :copied {
    message = "This browser wouldn't copy the link. It's {link}"
    if not await toasts.show_with_button(message, "Try again", kind: :error, duration: 0s) {
      return
    }
  }

  toasts.show("The link is copied.", kind: :success)
}

task follow_numbered_link {
  street = router.query(links.number_field) else return
  spelled = router.query(links.frame_field) else ""

  // If the link stayed in the address, a reload would put it back over the player's own changes.
  router.replace("/")
  link = numbered_link_from(street, spelled) else {
    toasts.show("That link doesn't hold an umbrella. Part of it may be missing.", kind: :error)
    return
  }

  travel.visit(:numbered(link.number))
  history.show_unsaved_as_step(link.design)
}

task follow_built_link {
  spelled = router.query(links.built_field) else return
  router.replace("/")
  link = built_link_from(spelled)
    else return toasts.show("That link doesn't hold a street that can be played.", kind: :error)

  travel.visit(:friends(progress.receive(link.challenge)))
  if link.design is some(design) { history.show_unsaved_as_step(design) }
}
