// The workshop's tools for its pieces, which sit under the picture. With them, a finger can get at
// a piece that's small or hidden, and place it as exactly as the keys do.
import icons { Drawing, Icon }
import widgets/menus
import ./editing/choice
import ./editing/street_edits
import ./game
import ./rules/arranging
import ./rules/layout { Layout }
import ./wording { along_and_up, grip_name, grip_position, noun_for }

pub view PieceTools(layout: Layout) {
  live is_removable =
    choice.grip is some(grip) and arranging.without(layout, grip.piece) is not none

  <div class="piece-tools" role="group" aria-label="Pieces">
    // A key that's meant for a menu mustn't move or remove the chosen piece.
    <div class="menus" on.keydown={if not (event.ctrl or event.meta) { event.stop_propagation() }}>
      <AddMenu layout={layout}/>
      <Chooser layout={layout}/>
    </div>
    <p class="whereabouts" aria-live="polite">
      if choice.grip is some(grip) {
        {grip_position(layout, grip)}
      } else if choice.corner is some(corner) {
        {along_and_up(game.corner_at(corner))}
      } else {
        "Drag anything in the street."
      }
    </p>
    <div class="moves">
      <Nudge label="Move left" icon={icons.arrow_left} right={-1}/>
      <Nudge label="Move up" icon={icons.arrow_up} up={1}/>
      <Nudge label="Move down" icon={icons.arrow_down} up={-1}/>
      <Nudge label="Move right" icon={icons.arrow_right} right={1}/>
      <button
        class="icon"
        aria-label="Remove piece"
        data-tip="Remove piece"
        disabled={not @is_removable}
        on.click={street_edits.remove_piece()}
      >
        <Icon name={icons.trash_2}/>
      </button>
    </div>
  </div>
}

view AddMenu(layout: Layout) {
  <menus.Menu class="adder">
    view label() { <Icon name={icons.plus}/>"Add a piece" }
    for i, piece in arranging.new_pieces(layout) key i {
      <menus.MenuItem
        disabled={arranging.with_piece(layout, piece) is none}
        on.click={street_edits.add_piece(piece)}
      >
        {noun_for(piece)}
      </menus.MenuItem>
    }
  </menus.Menu>
}

view Chooser(layout: Layout) {
  <menus.Select class="chooser" aria-label="Chosen piece">
    view label() {
      <span>
        if choice.grip is some(grip) { {grip_name(layout, grip)} } else { "Choose a piece" }
      </span>
    }
    for i, grip in arranging.grips_of(layout) key i {
      <menus.Option
        selected={choice.grip == grip}
        on.click={choice.choose(:piece(grip), focus: :moves)}
      >
        {grip_name(layout, grip)}
      </menus.Option>
    }
  </menus.Select>
}

// `right` and `up` count steps, as an arrow key does.
view Nudge(label: Str, icon: Drawing, right: Int = 0, up: Int = 0) {
  <button
    class="icon"
    aria-label={label}
    disabled={choice.grip is none}
    on.click={street_edits.nudge_piece(right, up)}
  >
    <Icon name={icon}/>
  </button>
}
