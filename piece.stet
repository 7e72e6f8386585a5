// The arcs and lines that a route is made of.

import ./pose { Point, Pose, normalize }

// The sign is that of the change in heading.
pub table Side | sign: F64 {
  left         | 1.0
  right        | -1.0
}

pub data Turn { side: Side, radius: F64 }
pub type Shape = line | arc(Turn)

// The length is measured along the piece, so an arc turns through length / radius radians.
pub data Piece { shape: Shape, start: Pose, end: Pose, length: F64 }

// A piece of no length, by which a single pose is checked against obstacles.
internal fn standing_at(pose: Pose) -> Piece {
  Piece { shape: :line, start: pose, end: pose, length: 0.0 }
}

// Returns the center of an arc's circle, or none for a line.
pub fn Piece.center(self) -> Point? {
  :arc(turn) = @shape else return none
  to_left = turn.side.sign * turn.radius
  Point {
    x: @start.x - to_left * @start.heading.sin(),
    y: @start.y + to_left * @start.heading.cos(),
  }
}

// Returns the pose that's reached by following a shape for some distance, backward if it's
// negative.
internal fn advance(start: Pose, shape: Shape, distance: F64) -> Pose {
  // Going along the chord keeps a short arc precise, where going by way of its center wouldn't.
  (chord, turned) = match shape {
    :line => (distance, 0.0)
    :arc(turn) => {
      angle = distance / turn.radius
      (2.0 * turn.radius * (angle / 2.0).sin(), turn.side.sign * angle)
    }
  }

  direction = start.heading + turned / 2.0
  Pose {
    x: start.x + chord * direction.cos(),
    y: start.y + chord * direction.sin(),
    heading: normalize(start.heading + turned),
  }
}

// Returns the part of a piece that's within some distance of its start.
internal fn Piece.truncated(self, distance: F64) -> Piece {
  claim identical(result.start, @start) and identical(result.shape, @shape)
  claim identical(result.length, distance)
    and identical(result.end, advance(@start, @shape, distance))

  Piece { ..self, end: advance(@start, @shape, distance), length: distance }
}
