# dubins
This package plans the shortest routes for boats, carts, fish and anything else that only moves forward and can't pivot on the spot. You give it a turning radius and the places to visit, and it gives you a list of arcs and lines. You can follow that route, cut it short, join it to another and check it against circular obstacles, or have it planned round them.

## Getting started
Add it to a Stet program with `stet add PATH/TO/THIS/FOLDER local/dubins`. It uses no ports.

A **pose** is a position and a heading. This program plans a route from one pose to another with a turning radius of 2, and then follows it in steps of 5.

```stet
import local/dubins { Pose }

fn main() {
  start = Pose { x: 0.0, y: 0.0, heading: 0.0 }
  end = Pose { x: 4.0, y: 10.0, heading: 0.0 }
  route = dubins.shortest(start, end, 2.0)
  for pose in route.sample(5.0) { Console.print("{pose.x.to_fixed(1)}, {pose.y.to_fixed(1)}") }
}
```

The route turns left, runs straight and turns right, so the program prints this:

```text
0.0, 0.0
2.0, 3.9
2.2, 8.8
4.0, 10.0
```

Lengths are in any unit that you like. Headings are in radians, and come back above -π and up to π. A heading of 0 faces along the x axis, and a left turn is toward the y axis. So on a screen whose y axis points down, left looks like right.

If your poses are typed in or kept in 32 bits, [give a tolerance](#the-tolerance), or their rounding can cost you a whole circle.

For a longer example, demo/main.stet draws a boat's route. Build it with `stet build demo/main.stet -o tmp/demo`, and run `tmp/demo > tmp/chart.svg`.

## Words used here
- A **waypoint** is a position to visit. You may give its heading, or leave that to be chosen.
- A **passing place** is a pose beside an obstacle, which the package may add to get round it.
- A **leg** is the part of a route from one waypoint or passing place to the next, or to where the route was cut. Its **pieces** are its arcs and lines.
- A **pattern** is one of the six orders that a leg's pieces can take: LSL, LSR, RSL, RSR, RLR and LRL, for left, straight and right. A piece of no length is left out.
- The **allowance** is a tiny difference, about a billionth of the radius, that's always put down to the rounding of floats.
- The **tolerance** is a larger distance that you may give, to say how rough your poses are. A leg may miss its end by that much to save a circle.
- A leg's **score** is its length plus twice any such miss, so it costs more to slide than to drive. Headings and passing places are chosen for the least total score. With no tolerance, that's just the length.

## What's proved, and what's only tested
The choosing and the bookkeeping are proved, for every call that returns, in floats as they're really rounded:
- No arc is tighter than your radius, and no leg has more than three pieces.
- A planned route lists your start, waypoints and end exactly and in order, with the distance to each.
- Each leg takes the shortest pattern to its end, or to where the tolerance lets it aim. Lengths within rounding are tied, and a tie goes to the first pattern above. If that's blocked, a way round takes the shortest that's clear.
- With no obstacles, no other combination of the evenly spaced headings has a smaller score, and a tolerance never makes a route longer. It only changes a leg to save over a tenth of the radius.
- The hit that's reported is the earliest touch of any obstacle, and a route is reported clear just when there's none.
- Following a route uses the piece that the distance falls in. Truncating keeps all that's before the cut. Joining keeps both routes' legs and waypoints.
- Planning refuses your input as bad just when it's outside [the ranges below](#when-a-call-fails).

**The geometry is only tested,** and the proofs take it as given. So it's proved that a route lists your poses, but not that its pieces get you there. These are tested, mostly on random cases against textbook formulas or slow, plain models:
- Each pattern's lengths are right, and driving the pieces reaches the listed poses with no jump or kink.
- Identical poses give an empty route, and rounding adds no circle and settles no tie, but for the limits below.
- Each piece's touches of an obstacle, each leg's miss and each wrapped heading are worked out correctly, and sampling stops at the right step.
- A way round is the best that the passing places allow, and you're only told that there's none if they allow none.
- A joined route is clear just when both its parts are, and a route that's cut before its first hit is clear, beyond rounding.
- A route is refused as too short just when it's over the limit below.

Two rules are checked on every call, and it's proved that no route skips them: a way round is clear of your obstacles, and a route with a tolerance isn't too short. The package also checks its own arithmetic as it goes, and would panic at a bug. That no call panics is only tested.

## Planning a route
| Call | What it gives |
|-|-|
| `shortest(start, end, radius, tolerance = 0.0)` | The shortest route between two poses. |
| `through(waypoints, radius, heading_count = 32, tolerance = 0.0)` | The best route through the waypoints in order. |
| `around(waypoints, radius, circles, heading_count = 32, tolerance = 0.0)` | A route through the waypoints that touches none of the circles. For a trip between two poses, give two waypoints with headings. |

### Through waypoints
Write a waypoint as `Waypoint { x: 1.0, y: 2.0 }`, with a `heading` if it needs one. Each missing heading is taken from `heading_count` evenly spaced ones. They start at 0, so turning your waypoints about the origin can change the route's length.

Where waypoints in a row are at exactly the same point, one with no heading takes the nearest heading that's given before it there, or else after it. So repeating a waypoint only adds a leg with no pieces.

**Waypoints that are close together for the radius may need more headings.** Even a straight line of them can cost a circle each, if it runs between two of the headings. With a radius of 50, (0, 0), (8, 6), … (800, 600) gives 30,419 with 32 headings, and 1,000.2 with 64.

The time is in proportion to the waypoints, and to the square of `heading_count`. With 32 headings, 10,000 waypoints took about 5 seconds.

### Round obstacles
Write an obstacle as `Circle { center: Point { x: 5.0, y: 0.0 }, radius: 1.0 }`, and add half your vehicle's width to its radius. Obstacles may overlap, repeat or be points, and their order doesn't change the route.

If the route from `through` is clear, `around` gives that very route. Otherwise it gives the best clear one by any headings and passing places, so a rock may change the heading at an earlier waypoint. NOTES.md says how ties are settled.

The passing places lie on a ring about each obstacle, which is wider than it by a fiftieth of the sum of its radius and the turning radius. They're at 32 evenly spaced points, from the x axis, and face along the ring either way. A route may cross a ring.

**A way may exist that the passing places miss,** such as through a tight gap. A way round can also be much longer than the best curve, since a large obstacle's passing places are far apart. Close to the shore of an island of radius 10,000, a trip that could be 801 is 2,030. A waypoint of your own, off the shore, cures that.

**Finding a way round can be slow.** test/chart.stet measures these times for 100 obstacles of radius 1 to 4, on a chart that's 100 across, with a turning radius of 2.

| To find | Time |
|-|-|
| A trip across the chart | 0.4 seconds |
| The same, facing away at both ends | 2 seconds |
| A route through ten waypoints | 4 seconds |
| That there's no way across | 4 seconds, after the time for any earlier waypoints |

The time grows with the waypoints, and about with the square of the obstacles: a trip past 1,000 took 18 seconds. It also grows as turning gets harder. With a turning radius of 15 among 100 smaller rocks, a trip took up to 8 seconds, and ten waypoints up to 57.

Once any leg is blocked, every waypoint and obstacle counts, however far off it is. One way round a rock takes under a millisecond, but took 7 seconds with 1,000 other rocks that were nowhere near. So leave out those that can't matter.

## Using a route
| Call | What it gives |
|-|-|
| `route.length()`, `.start`, `.end()`, `.is_empty()`, `.radius`, `.tolerance` | Its measurements, and what it was planned with. An empty route has no pieces. |
| `route.pieces()` | The arcs and lines. Each has a `shape` (`:line`, or `:arc(turn)` with a `side` and a `radius`), a `start`, an `end`, a `length` and, for an arc, a `center()`. |
| `route.legs`, `route.milestones` | The `start`, `end` and `pieces` of each leg, and the distance to each leg's end. The chosen headings are here. |
| `route.waypoint_distances` | The distance at which it reaches each of your waypoints, beginning with 0. A route between two poses lists both. |
| `route.pose_at(distance)` | The pose at that distance, or the end if the route is shorter. |
| `route.sample(spacing)` | The poses at 0, `spacing`, twice that and so on, and then the end. |
| `route.truncated(distance)` | The route up to that distance, with the waypoints that it reaches, or all of it if it's shorter. |
| `route.first_hit(circles)` | The `distance` at which it first touches a circle, if it does, and that `obstacle`'s position in your list. A tie goes to the one that's listed first. A route that's cut there still touches it. |
| `route.is_clear_of(circles)` | Whether it touches none of them. |
| `route.joined_to(next)` | The route that drives this one and then `next`. |

### Joining routes
`first.joined_to(second)` gives an ordinary route, and leaves both as they were. Either may be truncated, empty or already joined, and a lap can be joined to itself.
- Their legs are kept as they are, so it may be longer than a route that's planned in one go.
- Distances count from the start of the first, and samples keep their spacing across the joint.
- It lists the first's waypoints and then the second's. The second's start is left out if the first already lists a waypoint at its very end.
- It lists the smaller of their radii and the larger of their tolerances. But each part is checked against obstacles just as it was alone, also after truncating or joining again.

**The second has to start where the first ends, facing the same way.** So plan it from `first.end()`, or join a route between the two first. A gap is accepted if it's within the allowance plus the tolerance, going by the larger radius and the larger tolerance. It gets one more leg, which has no pieces, so that both poses are still listed exactly.

A round trip whose headings were chosen for you may end facing another way than it started, and then can't be joined to itself. Give its first and last waypoints the same heading.

Joining takes time in proportion to the legs, and a million took 0.2 seconds in test/laps.stet. Grow a route with `route = route.joined_to(step)`, which only pays for the step's legs. If the route is in a field, or the call has a `catch`, all of it is copied each time, and the compiler warns of that. 40,000 such joins took over 30 seconds, against 0.04.

## The tolerance
### When to give one
An end that's a hair inside the turning circle takes a whole extra circle to reach. The allowance forgives the rounding of F64s, so you can usually plan again from a pose on a route, and get the rest of that route. Give a tolerance if you do any of these, which go past the allowance:
- You round poses to F32 or to a few decimals, as in a heading of 1.5708.
- You plan again thousands of times in one turn, a million radii or so from the origin, where rounding builds up.
- You plan again in the last hundredth of a radius of a straight run that's millions of radii long.

A rounded end may only take its circle when you plan again. With a radius of 5, the route from (0, 0, 0) to (0.44939275, 0.02023633, 0.09) is one arc of 0.45, but from 0.1 along that it's 31.77. With `tolerance: 0.000001` it's 0.35.

### How to pick it
It's a distance, from 0 to a hundredth of the radius. For headings it stands for the tolerance over the radius, in radians. Poses that are each out by no more than a tenth of it cost no circle, so **pick ten times your largest error,** or more:

| Your poses | The tolerance to pick |
|-|-|
| Kept in 32 bits | 2e-6 of the radius or of the largest coordinate, whichever is larger, for headings from -π to π. |
| Kept in 32 bits, and planned from again each frame | More, since errors pile up. A thousandth of the radius served for steps of a twentieth of it, 500 radii from the origin. |
| With 4 decimals | 0.0005 for the coordinates, and 0.0005 of the radius for the headings, whichever is larger. |
| With 3 decimals | 0.005 in the same way, which needs a radius of 0.5 or more. Headings with only 2 decimals are too rough to be sure of. |
| F64s on a chart, planned from again at each step | A thousandth of the radius is plenty. |

### What it does
**It lets a leg miss its end,** but only to save more than a tenth of the radius, and never between two passing places. Any other leg is the very one that you get with none. A leg that misses takes the shortest pattern to a stand-in for its end, which is a pose within the tolerance that it can reach by two turns at most. The gap is before its last turn, or else at its end, and it can have no pieces though its ends differ. The route still lists your poses exactly, and its distances are what's driven.

**It's also room that's kept from obstacles,** as if each were larger by that much. So passing within it is a hit, and in `around` it may make a route longer, or leave no way.

### What it can't do
**The misses can add up, so there's a limit.** Between any two waypoints, neighbors or not, a route may be shorter than the straight line by a hundredth of that line plus three tolerances, beyond each leg's allowance. If the best route is shorter still, the call fails with `:too_short`, and doesn't fall back on a worse one. Lower the tolerance, or thin the waypoints. With a radius of 500 and a tolerance of 5, six waypoints that are side by side, 3 apart and all facing 0, give an empty route, and seven are refused. The limit is for one call, so the misses of routes that you join can add up past it.

Errors that pile up past the tolerance may still cost a circle. What counts is how far they move the two poses' turning circles in all, so errors of over a tenth in every number at once can be enough. An end that's just about one tolerance inside the turning circle can go either way from one plan to the next. And what's left can rise by up to a tenth of the radius when you plan again, since a smaller saving isn't taken.

Rarely, rounding a pose on a way round takes it or its next turn into the room that's kept from an obstacle. Planning again from it then adds a circle or is refused, even at the tolerance that's advised above.

## The allowance
The allowance is 1e-9 of the radius plus 1e-14 of the largest coordinate. For headings it's 1e-9 radians plus 1e-14 of the larger heading, and that last share of the radius is allowed in a leg's position and length too. Poses that are that near count as identical, lengths that near are tied, and a route that near an obstacle touches it. For an obstacle, the coordinates are those of its center and of the piece's start. Following a leg's pieces by their lengths can miss its end by a few allowances, on top of any tolerance.

## When a call fails
A call fails with a `dubins.Problem`, and never gives a route that stops short. `around` first refuses whatever `through` does, so it looks for no way round if the direct route is too short. Then it checks for `:bad_obstacle`, `:waypoint_touches`, `:no_way` and a way round that's `:too_short`, in that order.

| Problem | What's wrong |
|-|-|
| `:bad_radius` | The turning radius isn't from 1e-100 to 1e100. |
| `:bad_tolerance` | The tolerance is outside [its range](#how-to-pick-it). |
| `:bad_heading_count`, `:no_waypoints` | There are no headings, or more than fit in a list, or there are no waypoints. |
| `:bad_start`, `:bad_end`, `:bad_waypoint(index)` | One of its numbers is NaN or beyond 1e100. |
| `:too_coarse` | A pose is some 1e11 radii from the origin or radians from 0, where a turn would be lost in rounding, whatever the tolerance. |
| `:too_short` | The legs' misses add up past [their limit](#what-it-cant-do). |
| `:bad_obstacle(index)` | Its radius is negative, or one of its numbers is NaN or beyond 1e100. |
| `:waypoint_touches(touch)` | `touch.waypoint` is the first waypoint that touches an obstacle, and `touch.obstacle` is the first that this one touches. |
| `:no_way(index)` | This is the first waypoint that no clear route reaches from the start, by way of those before it. |
| `:bad_distance` | A distance along a route is negative or NaN. |
| `:bad_spacing`, `:too_many_samples` | The spacing isn't positive and finite, or gives more samples than fit in a list. Up to 1e14 do. |
| `:routes_apart` | The two routes [don't meet](#joining-routes). |

Asking for more samples or headings than fit in memory stops the program.
