import icons { Icon }
import widgets/toasts
import widgets/tooltips
import ./editor
import ./game
import ./help { Help }
import ./report { Goals, Report }
import ./rules/atlas
import ./sharing { ShareButton }
import ./stage { Stage }
import ./street_map { StreetMap }
import ./tools { PictureButtons, Tools }
import ./unfoldings { Budget, Steps }

view Page() {
  <div class="page dark" on.keydown={help.press(event)}>
    <header>
      <h1>"Umbrellas " <em>"All the Way Down"</em></h1>
      <StreetButtons/>
      <ShareButton/>
      <button
        class="ghost icon"
        aria-label="How to play"
        data-tip="How to play"
        on.click={help.show()}
      >
        <Icon name={icons.circle_help}/>
      </button>
    </header>
    <main>
      <div class="scene"><Stage/><PictureButtons/></div>
      <aside>
        <hgroup>
          <p class="eyebrow">"Street {game.number}"</p>
          <h2>{game.puzzle.name}</h2>
          <p class="story">{game.puzzle.story}</p>
        </hgroup>
        <Goals/>
        <Tools/>
        <Budget/>
        <Report/>
      </aside>
      <Steps/>
    </main>
    <Help/>
    <toasts.ToastList/>
    <tooltips.Tooltips/>
  </div>
}

view StreetButtons() {
  <div class="street-buttons">
    <button
      class="ghost icon"
      aria-label="Previous street"
      disabled={game.number == 1}
      on.click={editor.visit(game.number - 1)}
    >
      <Icon name={icons.chevron_left}/>
    </button>
    <StreetMap/>
    <button
      class="ghost icon"
      aria-label="Next street"
      on.click={editor.visit(atlas.after(game.number))}
    >
      <Icon name={icons.chevron_right}/>
    </button>
  </div>
}
