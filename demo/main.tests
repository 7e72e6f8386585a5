import system { FakeLog, FakeStdout }

test "the demo draws a chart" {
  var stdout = FakeStdout.new()
  code = with Console = edit stdout, Log = FakeLog.new() { main() }
  svg = stdout.out.utf8_lossy()
  expect code == 0 and svg.starts_with("<svg") and svg.ends_with("</svg>\n")
  expect svg.count("<circle") == buoys.size + rocks.size
}

test "the boat's plan runs into the last rock" {
  expect dubins.through(buoys, turning_radius).first_hit(rocks)?.obstacle == 2
}

test "a quarter turn is drawn as an arc" {
  end = Pose { x: 2.0, y: 2.0, heading: 90.0.to_radians() }
  route = dubins.shortest(Pose { x: 0.0, y: 0.0, heading: 0.0 }, end, 2.0)
  expect outline(route) == "M 0.00 0.00 A 2 2 0 0 1 2.00 2.00"
}
