// The page's instructions.
import widgets/dialog
import ./rules/canopy { segment_limit }

var is_open = false

pub fn show() { @is_open = true }

// `children` is the list of shortcuts.
pub view Help(children: view()) {
  if @is_open {
    <dialog.Dialog aria-label="How to play" on.close={@is_open = false}>
      // Otherwise the focus would start on the button, and scroll past all of this.
      <h2 tabindex="-1" autofocus style.outline="none">"How to play"</h2>
      <p>
        "You draw one bent rib. Each time it unfolds, every straight segment turns into a small "
        "copy of the whole frame. Only the final, bright outline counts. The colored cloth is for show."
      </p>
      <ul>
        <li>
          <strong>"Keep everyone dry. "</strong>
          "Every line of rain that's aimed at them has to be stopped before it gets to them."
        </li>
        <li><strong>"Spare the flowers. "</strong>"All of a bed's rain has to get to it."</li>
        <li>
          <strong>"Miss the lampposts. "</strong>
          "The outline may go around one, but can't touch it. Houses are never in the way."
        </li>
        <li>
          <strong>"Stay within {segment_limit.with_commas()} segments. "</strong>
          "A frame that needs more won't open."
        </li>
      </ul>
      <p>
        "Drag a corner, or Tab to it and use the arrow keys, with Shift for bigger steps. "
        "Delete removes it."
      </p>
      <p>
        <strong>"Even up "</strong>
        "makes the frame's second half the mirror image of its first, counting corners from the left "
        "tip. A middle corner slides to the center. If the result won't fit, it says why instead."
      </p>
      <p>"A badge in the sky shows the wind's strength, and the way that it blows the rain."</p>
      children()
      <Building/>
      <footer><button class="primary" on.click={@is_open = false}>"Got it"</button></footer>
    </dialog.Dialog>
  }
}

view Building() {
  <h3>"Build a street for a friend"</h3>
  <ul>
    <li>
      <strong>"Build a street "</strong>"opens your workshop, and "
      <strong>"Copy to the workshop "</strong>"brings in the street that you're on. "
      "Give it a name and a wind, and add people, beds, lampposts and umbrellas."
    </li>
    <li>
      <strong>"Drag any piece, "</strong>
      "or a bed's end, a lantern or an umbrella's tip. Raise someone for a balcony, or a bed for a "
      "window box. You can also Tab to a piece, or choose it under the picture. Then each arrow "
      "moves it 0.1 m, or 0.5 m with Shift, and Delete removes it."
    </li>
    <li>
      <strong>"Share this street "</strong>
      "copies a link, once you've won it and if the starting umbrella doesn't. Your frame is your "
      "friend's hint."
    </li>
    <li>
      <strong>"Friends' streets "</strong>
      "are kept on the map until you forget them. They don't count as solved."
    </li>
  </ul>
}
