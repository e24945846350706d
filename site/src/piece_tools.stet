// The workshop's tools for its pieces, which sit under the picture.
import ./editor
import ./rules/layout { Layout }
import ./wording { along_and_up, grip_position }

pub view PieceTools(layout: Layout) {
  <div class="piece-tools" role="group" aria-label="Pieces">
    <p class="whereabouts" aria-live="polite">
      if editor.chosen_grip is some(grip) {
        {grip_position(layout, grip)}
      } else if editor.selected is some(bend) {
        {along_and_up(editor.position_of(bend))}
      } else {
        "Drag anything in the street."
      }
    </p>
  </div>
}
