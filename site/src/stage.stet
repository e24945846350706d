// The picture of the street, with everything that's in it.
import ./editor
import ./game
import ./handles { Handles }
import ./layers { layers_of, resting_shapes }
import ./picture/backdrop { Backdrop, pavement_depth }
import ./picture/fixtures { Bed, Lamplight, Lamppost }
import ./picture/people { Pedestrian }
import ./picture/umbrella { Cloth, Outline, Shaft, SmallHandles }
import ./rules/geometry { street_height, street_width }

live street = game.street
live layers = layers_of(@street.spans, resting_shapes(game.design, game.umbrellas))

pub view Stage() {
  <svg
    id="stage"
    viewBox="0 {-street_height} {street_width} {street_height + pavement_depth}"
    role="group"
    aria-label="The street"
    class.dragging={editor.is_dragging}
    // With both of these, the picture follows a drag that goes outside it.
    on.pointerdown={}
    on.pointermove={editor.follow(event)}
    on.pointerup={if editor.is_holding(event) { editor.let_go() }}
    on.pointercancel={if editor.is_holding(event) { editor.cancel_drag() }}
  >
    <defs><Lamplight/></defs>
    <g transform="scale(1 -1)">
      <Backdrop street={@street} seed={game.number}/>
      for i, span in @street.spans key i { <Shaft span={span}/> }
      <Cloth layers={@layers}/>
      <SmallHandles layers={@layers}/>
      <Residents key={game.number}/>
      <Outline layers={@layers}/>
      <Handles/>
    </g>
  </svg>
}

view Residents() {
  for i, bed in @street.beds key i { <Bed bed={bed} growth={:budding}/> }
  for i, lamp in @street.lamps key i { <Lamppost lamp={lamp} is_struck={false}/> }
  for i, person in @street.people key i {
    <Pedestrian person={person} mood={:waiting} holds_umbrella={i < @street.spans.size}/>
  }
}
