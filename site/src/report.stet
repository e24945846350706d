// What the street asks for, the button that starts a shower, and how that went.
import icons { Drawing, Icon }
import ./game
import ./travel
import ./trial
import ./wording

pub view Goals() {
  <ul class="goals">
    <Goal
      icon={icons.users}
      label="Pedestrians dry"
      total={game.street.people.size}
      results={trial.outcome?.is_dry}
    />
    <Goal
      icon={icons.flower_2}
      label="Flower beds watered"
      total={game.street.beds.size}
      results={trial.outcome?.is_watered}
    />
    <Goal
      icon={icons.lightbulb}
      label="Lampposts missed"
      total={game.street.lamps.size}
      results={game.forecast?.is_clear}
    />
  </ul>
}

view Goal(icon: Drawing, label: Str, total: Int, results: List<Bool>?) {
  live met = results.map(all => all.count(it => it))

  if total > 0 {
    <li class.met={@met == total} class.missed={@met is not none and @met != total}>
      <Icon name={icon}/>
      {label}
      <strong>
        if @met is some(met) { "{met} of {total}" } else { "? of {total}" }
      </strong>
    </li>
  }
}

pub view Report() {
  <div class="report">
    <p
      role="status"
      class.won={trial.is_won}
      class.lost={game.is_refused or trial.outcome?.is_won() == false}
    >
      if game.is_refused {
        <strong>"It won't open. "</strong>
        {wording.refusal(game.design, game.umbrellas)}
      } else if trial.is_won {
        <strong>"Not a drop out of place! "</strong>
        if game.street.beds.is_empty() {
          "Everyone is dry."
        } else {
          "Everyone is dry, and the tulips have had their drink."
        }
      } else if trial.outcome is some(outcome) {
        <strong>"Not quite. "</strong>
        "{wording.complaints(outcome, game.street)} Move a corner, and try again."
      } else if trial.phase == :drafting {
        "Drag the round handles. The golden light shows where the rain won't reach."
      }
    </p>
    <button class="primary" disabled={game.is_refused} on.click={proceed()}>
      if trial.is_won {
        "On to the next street"
        <Icon name={icons.arrow_right}/>
      } else if trial.is_under_way {
        <Icon name={icons.cloud_rain}/>
        "Here it comes…"
      } else {
        <Icon name={icons.umbrella}/>
        "Open the umbrella"
      }
    </button>
  </div>
}

fn proceed() {
  if trial.is_won { travel.visit_next() } else { trial.open_umbrella() }
}
