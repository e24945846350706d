// The ways into the workshop.
import icons { Icon }
import widgets/dialog
import ./editor
import ./game
import ./progress
import ./rules/place { copy_for_workshop }

pub view WorkshopButtons() {
  <div class="workshop-buttons">
    if game.plan is none {
      <button class="ghost" on.click={editor.visit(progress.workshop.place)}>
        <Icon name={icons.hammer}/>"Build a street"
      </button>
      <button class="ghost" on.click={copy_street()}>
        <Icon name={icons.copy_plus}/>"Copy to the workshop"
      </button>
    }
  </div>
}

action copy_street() {
  skip if running

  editor.cancel_drag()
  copied = copy_for_workshop(game.scene, game.design)
  if copied != progress.workshop {
    if progress.has_own_work {
      is_sure = await dialog.confirm(
        "Replace the street in your workshop?",
        detail: "What you've built there will be lost.",
        accept: "Replace",
        is_destructive: true,
      )
      if not is_sure { return }
    }

    progress.replace_workshop(copied)
  }

  editor.visit(progress.workshop.place)
}
