import ./frame { Frame }
import ./geometry { Point, Segment }

pub fn at(x: Int, y: Int) -> Point { Point { x, y } }

pub fn segment(x1: Int, y1: Int, x2: Int, y2: Int) -> Segment {
  Segment { from: at(x1, y1), to: at(x2, y2) }
}

pub fn frame_of(corners: [Point]) -> Frame { Frame.through(corners) else panic("that's no frame") }

// A frame of so many segments, which go up and down.
pub fn zigzag(segments: Int) -> Frame {
  frame_of(List.filled_by(segments - 1, i => at((i + 1) * 1000 / segments, i % 2 * 100)))
}
