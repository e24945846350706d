// The list of streets, in which each one that's solved shows the umbrella that did it.
import icons { Icon }
import widgets/dialog
import ./game
import ./layers { picture_of }
import ./progress { MapEntry }
import ./rules/atlas { StreetNumber }
import ./rules/challenge { Challenge }
import ./rules/street { Street }
import ./rules/town { town }
import ./travel
import ./unfoldings { Miniature }

// The whole town, the outskirts that have been solved, and the first of them that hasn't.
fn listed_streets() -> List<StreetNumber> {
  every_street = List.filled_by(atlas.last_street, i => StreetNumber(i + 1))
  frontier = every_street.first_where(it => it > town.size and not progress.solved.has(it))
  every_street.filter(it => it <= town.size or it == frontier or progress.solved.has(it))
}

pub view StreetMap() {
  var is_open = false

  <button class="ghost" aria-label="All streets" on.click={@is_open = true}>
    <Icon name={icons.map}/>
    <span class="solved">"{progress.solved.size} solved"</span>
  </button>
  if @is_open {
    <dialog.Dialog class="map" aria-label="Streets" on.close={@is_open = false}>
      <header>
        <h2>"Streets"</h2>
        <button class="ghost icon" aria-label="Close" on.click={@is_open = false}>
          <Icon name={icons.x}/>
        </button>
      </header>
      <h3>"Friends' streets"</h3>
      if progress.friends_keys.is_empty() {
        <p class="none">"Follow a link to a street that a friend has built, and it's kept here."</p>
      } else {
        <div class="cards">
          for key in progress.friends_keys {
            if progress.kept(key) is some(shared) {
              <FriendsCard
                layout_key={key}
                shared={shared}
                on.choose={
                  @is_open = false
                  if game.bookmark != :friends(key) { travel.visit(:friends(shared)) }
                }
              />
            }
          }
        </div>
      }
      <h3>"Numbered streets"</h3>
      <div class="cards">
        for number in listed_streets() {
          <NumberedCard
            number={number}
            on.choose={
              @is_open = false
              if number != game.number { travel.visit(:numbered(number)) }
            }
          />
        }
      </div>
    </dialog.Dialog>
  }
}

view NumberedCard(number: StreetNumber, on.choose) {
  live puzzle = atlas.puzzle_at(number)

  <Card
    entry={:numbered(number)}
    street={@puzzle.street}
    label="{number}. {@puzzle.name}"
    word_for_a_win="solved"
    is_current={number == game.number}
    on.choose={on.choose()}
  >
    <b>"{number} "</b>{@puzzle.name}
  </Card>
}

view FriendsCard(layout_key: Str, shared: Challenge, on.choose) {
  live name = shared.plan.name
  live built = shared.plan.layout.street()

  <div class="friends">
    <Card
      entry={:friends(layout_key)}
      street={@built}
      label={@name}
      word_for_a_win="won"
      is_current={game.bookmark == :friends(layout_key)}
      on.choose={on.choose()}
    >
      {@name}
    </Card>
    <button class="ghost small" aria-label="Forget {@name}" on.click={forget(layout_key, @name)}>
      "Forget"
    </button>
  </div>
}

// The button for one street, with its winning umbrella if it has one. `children` is its caption.
view Card(
  entry: MapEntry,
  street: Street,
  label: Str,
  word_for_a_win: Str,
  is_current: Bool,
  children: view(),
  on.choose,
) {
  live winner = progress.winner(entry, street)

  <button
    class="plain street"
    aria-label="{label}{if @winner is none { "" } else { ", {word_for_a_win}" }}"
    aria-current={if is_current { "true" } else { "false" }}
    on.click={on.choose()}
  >
    <span class="picture">
      if @winner is some(design) {
        layers = picture_of(design, street.spans)
        <Miniature layers={layers} fitting={layers}/>
      } else {
        <Icon name={icons.cloud_rain}/>
      }
    </span>
    <span>children()</span>
  </button>
}

action forget(key: Text, name: Text) {
  skip if running

  is_sure = await dialog.confirm(
    "Forget “{name}”?",
    detail: "Your draft and your winning umbrella for it will be lost.",
    accept: "Forget it",
    is_destructive: true,
  )
  if is_sure { progress.forget(key) }
}
