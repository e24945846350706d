// Links that carry a street and a design to a friend.
import browser
import icons { Icon }
import router
import widgets/toasts
import ./editor
import ./game
import ./rules/atlas { StreetNumber }
import ./rules/spelling { design_from, spell }

pub view ShareButton() {
  <button
    class="ghost icon"
    aria-label="Copy a link to this umbrella"
    data-tip="Copy a link to this umbrella"
    on.click={copy_link()}
  >
    <Icon name={icons.link}/>
  </button>
}

action copy_link() {
  skip if running

  number = game.number else return
  link = "{window.location.origin}/?street={number}&frame={spell(game.design)}"
  if await Clipboard.write(link) {
    toasts.show("The link is copied.", kind: :success)
  } else {
    toasts.show("This browser wouldn't copy the link. It's {link}", kind: :error, duration: 0s)
  }
}

task follow_link {
  street = router.query("street") else return
  spelled = router.query("frame") else ""

  // If the link stayed in the address, a reload would put it back over the player's own changes.
  router.replace("/")
  if not show_shared(street, spelled) {
    toasts.show("That link doesn't hold an umbrella. Part of it may be missing.", kind: :error)
  }
}

fn show_shared(street: Str, spelled: Str) -> Bool {
  number = StreetNumber.of(street.to_int() else 0) else return false
  design = design_from(spelled, atlas.puzzle_at(number).street) else return false
  editor.visit(:numbered(number))
  editor.borrow(design)
  true
}
