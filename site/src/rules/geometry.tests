import math { pi }

expect at(1.234, -5.678).spot() == Spot { x: 123, y: -568 }

test "headings and turns go clockwise from straight ahead" {
  expect toward(pi / 2.0).spot() == Spot { x: 100, y: 0 }
  expect at(0.0, 2.0).turned(pi / 2.0).spot() == Spot { x: 200, y: 0 }
  expect at(-1.0, 1.0).heading().is_near(-pi / 4.0, 1e-9)
}

test "the distance to a segment is to its nearest point" {
  (from, to) = (at(0.0, 0.0), at(0.0, 10.0))
  expect at(3.0, 5.0).distance_to_segment(from, to) == 3.0
  expect at(3.0, 14.0).distance_to_segment(from, to) == 5.0
  expect at(3.0, 4.0).distance_to_segment(from, from) == 5.0
}
