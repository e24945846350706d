import icons { Icon }
import widgets/dialog
import widgets/toasts
import widgets/tooltips
import ./game
import ./help { Help }
import ./keys { ShortcutList }
import ./other_tabs  // Its tasks start with the page.
import ./piece_tools { PieceTools }
import ./report { Goals, Report }
import ./sharing { BrowserCopier, Copier, ShareButton }
import ./stage { Stage }
import ./street_map { StreetMap }
import ./tools { PictureButtons, Tools }
import ./travel
import ./unfoldings { Budget, Steps }
import ./workshop { Settings, WorkshopButtons }

with Copier = BrowserCopier {}

view Page() {
  <div class="page dark" on.keydown={keys.press(event)}>
    <header>
      <h1>"Umbrellas " <em>"All the Way Down"</em></h1>
      <WorkshopButtons/>
      <StreetButtons/>
      if game.plan is none { <ShareButton/> }
      <button
        class="ghost icon"
        aria-label="How to play"
        data-tip="How to play"
        on.click={help.show()}
      >
        <Icon name={icons.circle_help}/>
      </button>
    </header>
    <main>
      <div class="scene"><Stage/><PictureButtons/></div>
      if game.plan is some(plan) { <PieceTools layout={plan.layout}/> }
      <aside>
        <hgroup>
          <p class="eyebrow">
            match game.place {
              :numbered(number) => "Street {number}"
              :workshop(_) => "Workshop"
              :friends(_) => "A friend's street"
            }
          </p>
          <h2>{game.scene.name}</h2>
          if game.plan is none { <p class="story">{game.scene.story}</p> }
        </hgroup>
        if game.plan is some(plan) { <Settings plan={plan}/> }
        <Goals/>
        <Tools/>
        <Budget/>
        <Report/>
      </aside>
      <Steps/>
    </main>
    <Help><ShortcutList/></Help>
    <dialog.ConfirmDialog/>
    <toasts.ToastList/>
    <tooltips.Tooltips/>
  </div>
}

view StreetButtons() {
  <div class="street-buttons">
    <button
      class="ghost icon"
      aria-label="Previous street"
      disabled={game.number == 1}
      on.click={travel.visit_previous()}
    >
      <Icon name={icons.chevron_left}/>
    </button>
    <StreetMap/>
    <button class="ghost icon" aria-label="Next street" on.click={travel.visit_next()}>
      <Icon name={icons.chevron_right}/>
    </button>
  </div>
}
