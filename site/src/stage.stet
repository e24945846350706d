// The picture of the street, with everything that's in it.
import ./editing/choice
import ./editing/drags
import ./game
import ./grips { Grips }
import ./handles { Handles }
import ./motion
import ./picture/backdrop { Backdrop, pavement_depth }
import ./picture/fixtures { Bed, Growth, Lamplight, Lamppost }
import ./picture/marks { Mark }
import ./picture/people { Mood, Pedestrian }
import ./picture/umbrella { Cloth, Outline, Shaft, SmallHandles }
import ./picture/weather { Clouds, Drought, Leak, Rain, Shelter, Vane }
import ./rules/geometry { street_height, street_width }
import ./rules/verdict { Verdict }
import ./trial

live street = game.street
live layers = motion.picture
live is_raining = trial.phase is :raining | :judged

pub view Stage() {
  // Such a press puts the chosen piece down when it ends, unless it has become a swipe.
  var is_press_on_nothing = false

  <svg
    id="stage"
    viewBox="0 {-street_height} {street_width} {street_height + pavement_depth}"
    role="group"
    aria-label="The street"
    class.dragging={drags.is_under_way}
    // With both of these, the picture follows a drag that goes outside it.
    on.pointerdown={@is_press_on_nothing = not drags.is_under_way}
    on.pointermove={drags.follow(event)}
    on.pointerup={
      if drags.is_holding(event) {
        drags.let_go()
      } else if @is_press_on_nothing {
        put_down_piece()
      }
    }
    on.pointercancel={if drags.is_holding(event) { drags.cancel() }}
  >
    <defs><Lamplight/></defs>
    <g transform="scale(1 -1)">
      <Backdrop street={@street} seed={game.number else 1}/>
      <Clouds is_dark={trial.phase != :drafting}/>
      if @street.wind != 0 { <Vane wind={@street.wind}/> }
      if trial.phase != :opening and game.forecast is some(forecast) {
        <Shelter shower={forecast.shower}/>
      }
      for i, span in @street.spans key i { <Shaft span={span}/> }
      <Cloth layers={@layers}/>
      <SmallHandles layers={@layers}/>
      <Residents key={(game.number, game.bookmark)}/>
      <Outline layers={@layers}/>
      if @is_raining and game.forecast is some(forecast) { <Rain shower={forecast.shower}/> }
      if trial.outcome is some(outcome) { <Findings outcome={outcome}/> }
      // The handler keeps the page still in a browser that ignores `touch-action` inside an SVG.
      <g class="draggable" on.touchstart={event.prevent_default()}>
        if game.plan is some(plan) { <Grips key={game.piece_kinds} layout={plan.layout}/> }
        <Handles/>
      </g>
    </g>
  </svg>
}

fn put_down_piece() {
  if choice.grip is not none and not drags.is_under_way { choice.clear() }
}

view Residents() {
  for i, bed in @street.beds key i {
    growth: Growth = match trial.outcome?.is_watered[i] {
      none => :budding
      some(true) => :blooming
      some(false) => :wilting
    }
    <Bed bed={bed} growth={growth}/>
  }
  for i, lamp in @street.lamps key i {
    <Lamppost lamp={lamp} is_struck={game.forecast?.is_clear[i] == false}/>
  }
  for i, person in @street.people key i {
    mood: Mood = match trial.outcome?.is_dry[i] {
      none => :waiting
      some(true) => :dry
      some(false) => :wet
    }
    <Pedestrian person={person} mood={mood} holds_umbrella={@street.is_at_a_handle(person)}/>
  }
}

view Findings(outcome: Verdict) {
  for i, person in @street.people key i {
    area = person.area
    if not outcome.is_dry[i] { <Leak area={area} shower={outcome.shower}/> }
    <Mark x={area.middle()} y={area.top} is_good={outcome.is_dry[i]}/>
  }
  for i, bed in @street.beds key i {
    if not outcome.is_watered[i] { <Drought area={bed} shower={outcome.shower}/> }
    <Mark x={bed.middle()} y={bed.top + 900} is_good={outcome.is_watered[i]}/>
  }
  for i, lamp in @street.lamps key i {
    if not outcome.is_clear[i] {
      <Mark x={lamp.x + lamp.reach} y={lamp.height} is_good={false}/>
    }
  }
}
