import math { pi }
import ./helpers { at, is_close }

const left: Shape = :arc(Turn { side: :left, radius: 2.0 })
const right: Shape = :arc(Turn { side: :right, radius: 2.0 })

test "a line keeps its heading, and an arc turns to its side" {
  start = at(1.0, 1.0, pi / 2.0)
  expect is_close(advance(start, :line, 3.0), at(1.0, 4.0, pi / 2.0))
  expect is_close(advance(start, left, pi), at(-1.0, 3.0, pi))
  expect is_close(advance(start, right, pi), at(3.0, 3.0, 0.0))
  expect is_close(advance(start, right, 4.0 * pi), start)
}

test "an arc stays one radius from its center" (tenths: u8) {
  (start, shape, length) = (at(3.0, -1.0, 0.7), each(left, right), F64(tenths) / 10.0)
  piece = Piece { shape, start, end: advance(start, shape, length), length }
  expect piece.center() is some(center)
    and center.distance_to(piece.end.position()).is_near(2.0, 1e-12)
}

test "a line has no center" {
  line = Piece { shape: :line, start: at(0.0, 0.0, 0.0), end: at(1.0, 0.0, 0.0), length: 1.0 }
  expect line.center() is none
}
