import icons { Icon }
import widgets/toasts
import widgets/tooltips
import ./editor
import ./game
import ./report { Goals, Report }
import ./rules/town { town }
import ./stage { Stage }
import ./tools { HistoryButtons, Tools }
import ./unfoldings { Budget, Steps }

view Page() {
  <div class="page dark">
    <header>
      <h1>"Umbrellas " <em>"All the Way Down"</em></h1>
      <StreetButtons/>
    </header>
    <main>
      <div class="scene"><Stage/><HistoryButtons/></div>
      <aside>
        <hgroup>
          <p class="eyebrow">"Street {game.number}"</p>
          <h2>{game.puzzle.name}</h2>
          <p class="story">{game.puzzle.story}</p>
        </hgroup>
        <Goals/>
        <Tools/>
        <Budget/>
        <Report/>
      </aside>
      <Steps/>
    </main>
    <toasts.ToastList/>
    <tooltips.Tooltips/>
  </div>
}

view StreetButtons() {
  <div class="street-buttons">
    <button
      class="ghost icon"
      aria-label="Previous street"
      disabled={game.number == 1}
      on.click={editor.visit(game.number - 1)}
    >
      <Icon name={icons.chevron_left}/>
    </button>
    <button
      class="ghost icon"
      aria-label="Next street"
      disabled={game.number == town.size}
      on.click={editor.visit(game.number + 1)}
    >
      <Icon name={icons.chevron_right}/>
    </button>
  </div>
}
