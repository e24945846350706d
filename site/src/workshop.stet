// The ways into the workshop, and the name and the wind of its street.
import icons { Icon }
import widgets/dialog
import ./editing/drags
import ./editing/street_edits
import ./game
import ./progress
import ./rules/challenge { Plan }
import ./rules/place { copy_for_workshop }
import ./sharing
import ./travel

pub view WorkshopButtons() {
  <div class="workshop-buttons">
    if game.plan is none {
      <button class="ghost" on.click={travel.visit(progress.workshop.place)}>
        <Icon name={icons.hammer}/>"Build a street"
      </button>
      <button class="ghost" on.click={copy_street()}>
        <Icon name={icons.copy_plus}/>"Copy to the workshop"
      </button>
    } else {
      <button class="share" on.click={sharing.copy_link()}>
        <Icon name={icons.link}/>"Share this street"
      </button>
    }
  </div>
}

action copy_street() {
  skip if running

  drags.cancel()
  copied = copy_for_workshop(game.scene, game.design)
  if copied != progress.workshop {
    if progress.has_own_work {
      is_sure = await dialog.confirm(
        "Replace the street in your workshop?",
        detail: "What you've built there will be lost.",
        accept: "Replace",
        is_destructive: true,
      )
      if not is_sure { return }
    }

    progress.replace_workshop(copied)
  }

  travel.visit(progress.workshop.place)
}

pub view Settings(plan: Plan) {
  <div class="settings">
    <label>
      "Name"
      // As a plain text, it reaches the handler even if it isn't a name.
      <input autocomplete="off" value="{plan.name}" on.change={street_edits.rename(value)}/>
    </label>
    <label>
      "Wind"
      <select value={plan.layout.wind} on.change={street_edits.set_wind(value)}>
        for wind in -5..=5 {
          <option value="{wind}">
            if wind == 0 { "0, calm" } else if wind < 0 { "{wind}, left" } else { "{wind}, right" }
          </option>
        }
      </select>
    </label>
  </div>
}
