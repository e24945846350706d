// The buttons that change the frame.
import icons { Icon }
import ./editing/changes
import ./editing/frame_edits
import ./editing/history
import ./game
import ./hint
import ./rules/bending
import ./rules/canopy { Design }
import ./rules/frame { fewest_segments }

pub view Tools() {
  live sides = game.design.frame.segment_count()
  live is_full = bending.segment_to_split(game.design.frame, game.span) is none

  <div class="tools">
    <button disabled={@is_full} on.click={frame_edits.add_corner()}>"Add corner"</button>
    <button disabled={@sides == fewest_segments} on.click={frame_edits.remove_corner()}>
      "Remove corner"
    </button>
    <button on.click={frame_edits.even_up()}>"Even up"</button>
  </div>
}

pub view PictureButtons() {
  <div class="picture-buttons">
    <HistoryButtons/>
    if game.scene.hint is some(design) { <HintButton design={design}/> }
  </div>
}

view HistoryButtons() {
  <div class="history">
    <button
      class="icon"
      aria-label="Undo"
      data-tip="Undo"
      disabled={not history.can_undo}
      on.click={changes.undo()}
    >
      <Icon name={icons.undo_2}/>
    </button>
    <button
      class="icon"
      aria-label="Redo"
      data-tip="Redo"
      disabled={not history.can_redo}
      on.click={changes.redo()}
    >
      <Icon name={icons.redo_2}/>
    </button>
    <button
      class="icon"
      aria-label="Start over"
      data-tip="Start over"
      on.click={frame_edits.start_over()}
    >
      <Icon name={icons.rotate_ccw}/>
    </button>
  </div>
}

view HintButton(design: Design) {
  <div class="hint">
    if hint.is_on {
      <p>
        if game.number is none { "The maker's " } else { "The inventor's " }
        "sketch has {design.frame.corners().size.with_noun("corner", "corners")}, "
        "and unfolds {design.unfoldings} times."
      </p>
    }
    <button aria-pressed={hint.is_on} on.click={hint.toggle()}>
      <Icon name={icons.pencil_ruler}/>"Hint"
    </button>
  </div>
}
