// Plans a boat's route around some buoys, and stops it short of the first rock in its way. It
// prints the chart as an SVG picture.

import dubins { Circle, Point, Pose, Route, Waypoint }
import markup

const turning_radius = 45.0
const stopping_distance = 20.0

// The boat leaves its mooring facing east, and has to come in facing west.
const buoys = [
  Waypoint { x: 50.0, y: 60.0, heading: 0.0 },
  Waypoint { x: 300.0, y: 90.0 },
  Waypoint { x: 270.0, y: 190.0 },
  Waypoint { x: 520.0, y: 130.0 },
  Waypoint { x: 540.0, y: 320.0 },
  Waypoint { x: 330.0, y: 290.0 },
  Waypoint { x: 60.0, y: 340.0, heading: 180.0.to_radians() },
]

const rocks = [
  Circle { center: Point { x: 420.0, y: 235.0 }, radius: 30.0 },
  Circle { center: Point { x: 130.0, y: 190.0 }, radius: 42.0 },
  Circle { center: Point { x: 190.0, y: 325.0 }, radius: 24.0 },
]

fn main() {
  planned = dubins.through(buoys, turning_radius)
  Log.line("planned {planned.length().to_fixed(1)} m, in {planned.pieces().size} pieces")

  var sailed = planned
  if planned.first_hit(rocks) is some(hit) {
    Log.line("rock {hit.obstacle} is in the way, after {hit.distance.to_fixed(1)} m")
    sailed = planned.truncated(max(hit.distance - stopping_distance, 0.0))
  }

  Console.print(chart(planned, sailed).text())
}

// SVG's y axis points down, so the picture is flipped to put north at the top.
fn chart(planned: Route, sailed: Route) -> Html {
  """
    <svg xmlns="http://www.w3.org/2000/svg" width="640" height="400">
    <rect width="640" height="400" fill="#e3f2f9"/>
    <g transform="translate(0 400) scale(1 -1)">
    {rocks.map(rock => disc(rock.center, rock.radius, "#8d8578"))}
    <path d="{outline(planned)}" fill="none" stroke="#a5bfcc" stroke-width="2"/>
    <path d="{outline(sailed)}" fill="none" stroke="#17648c" stroke-width="2"/>
    {buoys.map(buoy => disc(Point { x: buoy.x, y: buoy.y }, 6.0, "#e8622c"))}
    {sailed.sample(60.0).map(pose => boat(pose))}
    </g>
    </svg>
    """
}

// Turns the pieces into SVG's own lines and arcs.
fn outline(route: Route) -> Text {
  var commands = "M {place(route.start)}"
  for piece in route.pieces() {
    match piece.shape {
      :line => commands.add(" L {place(piece.end)}")
      :arc(turn) => {
        is_large = (piece.length / turn.radius).to_degrees() > 180.0
        flags = "{Int(is_large)} {Int(turn.side is :left)}"
        commands.add(" A {turn.radius} {turn.radius} 0 {flags} {place(piece.end)}")
      }
    }
  }

  commands
}

fn place(pose: Pose) -> Text { "{pose.x.to_fixed(2)} {pose.y.to_fixed(2)}" }

fn disc(center: Point, radius: F64, color: Str) -> Html {
  """
    <circle cx="{center.x}" cy="{center.y}" r="{radius}" fill="{color}"/>
    """
}

fn boat(pose: Pose) -> Html {
  transform = "translate({place(pose)}) rotate({pose.heading.to_degrees().to_fixed(1)})"
  """
    <path d="M 9 0 L 2 4 L -7 4 L -7 -4 L 2 -4 Z" transform="{transform}" fill="white" stroke="#0d3c55"/>
    """
}
