// The umbrella. Only its outline stops the rain, and the cloth and the handles are decoration.
import ../layers { Layer }
import ../rules/frame { place }
import ../rules/geometry { Point, Segment }
import ./paths { outline, panels, polyline }

// Each layer has its own color, from the frame's red out to the smallest copies' cream.
pub view Cloth(layers: [Layer]) {
  for depth, layer in layers key depth {
    <path class="cloth depth-{depth}" d={panels(layer.segments, layer.sides)}/>
  }
}

pub view Outline(layers: [Layer]) {
  if layers.last() is some(last) { <path class="outline" d={outline(last.segments)}/> }
}

// The big shaft, from the top of the frame's opening down to the hand that holds it.
pub view Shaft(span: Segment) {
  live top = span.middle()
  live runner = @top.y - (span.to.x - span.from.x) / 6

  <path class="stretchers" d={polyline([span.from, Point { ..@top, y: @runner }, span.to])}/>
  <path class="shaft" d="M{@top.x} {@top.y} V900"/>
  <path class="crook" d="M{@top.x} 1400 V720 a190 190 0 0 1 380 0 v70"/>
}

// A handle in a frame's own coordinates.
const small_handle = [
  (500, 0), (500, -250), (512, -285), (545, -300), (578, -285), (590, -245),
].map(((x, y)) => Point { x, y })

// The first two generations of copies have handles, which shows that they're umbrellas too.
pub view SmallHandles(layers: [Layer]) {
  for depth in 0..min(layers.size - 1, 2) {
    <path
      class="small-handles depth-{depth}"
      d={
        layers[depth].segments
          .map(along => polyline(small_handle.map(it => place(it, along))))
          .join("")
      }
    />
  }
}
