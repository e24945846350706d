// The list of streets, in which each one that's solved shows the umbrella that did it.
import icons { Icon }
import widgets/dialog
import ./editor
import ./game
import ./layers { picture_of }
import ./progress
import ./rules/atlas { StreetNumber }
import ./rules/town { town }
import ./unfoldings { Miniature }

// The whole town, the outskirts that have been solved, and the first of them that hasn't.
fn listed_streets() -> List<StreetNumber> {
  every_street = List.filled_by(atlas.last_street, i => StreetNumber(i + 1))
  frontier = every_street.first_where(it => it > town.size and not progress.solved.has(it))
  every_street.filter(it => it <= town.size or it == frontier or progress.solved.has(it))
}

pub view StreetMap() {
  var is_open = false

  <button class="ghost" aria-label="All streets" on.click={@is_open = true}>
    <Icon name={icons.map}/>
    <span class="solved">"{progress.solved.size} solved"</span>
  </button>
  if @is_open {
    <dialog.Dialog class="map" aria-label="Streets" on.close={@is_open = false}>
      <header>
        <h2>"Streets"</h2>
        <button class="ghost icon" aria-label="Close" on.click={@is_open = false}>
          <Icon name={icons.x}/>
        </button>
      </header>
      <div class="cards">
        for number in listed_streets() {
          <Card
            number={number}
            on.choose={
              @is_open = false
              if number != game.number { editor.visit(:numbered(number)) }
            }
          />
        }
      </div>
    </dialog.Dialog>
  }
}

view Card(number: StreetNumber, on.choose) {
  live puzzle = atlas.puzzle_at(number)
  live winner = progress.winner(number, @puzzle.street)

  <button
    class="plain street"
    aria-label="{number}. {@puzzle.name}{if @winner is none { "" } else { ", solved" }}"
    aria-current={if number == game.number { "true" } else { "false" }}
    on.click={on.choose()}
  >
    <span class="picture">
      if @winner is some(winner) {
        layers = picture_of(winner, @puzzle.street.spans)
        <Miniature layers={layers} fitting={layers}/>
      } else {
        <Icon name={icons.cloud_rain}/>
      }
    </span>
    <span><b>"{number} "</b>{@puzzle.name}</span>
  </button>
}
