# dubins
Shortest routes for boats, carts, fish and anything else that only moves forward and can't pivot on the spot. Give it two poses or a list of waypoints, and a turning radius. You get a list of arcs and lines that you can measure, sample, truncate and check against circular obstacles. It can also steer the route around them, and join two routes into one.

Add it to a Stet program with `stet add PATH/TO/THIS/FOLDER local/dubins`. It uses no ports.

```stet
import local/dubins { Circle, Point, Pose, Waypoint }

fn main() {
  // From one pose to another: a left turn, a straight run and a right turn.
  start = Pose { x: 0.0, y: 0.0, heading: 0.0 }
  end = Pose { x: 4.0, y: 10.0, heading: 0.0 }
  route = dubins.shortest(start, end, 2.0)
  Console.print("{route.pieces().size} pieces, {route.length().to_fixed(2)} long")  // 3 pieces, 12.28 long

  // Poses that are typed in, or kept in 32 bits, need a tolerance. With none, this takes a loop.
  corner = dubins.shortest(start, Pose { x: 2.0, y: 2.0, heading: 1.5708 }, 2.0, tolerance: 0.002)
  Console.print(corner.length().to_fixed(2))  // 3.14

  // Through waypoints. The headings that you leave out are chosen for you.
  waypoints = [
    Waypoint { x: 0.0, y: 0.0, heading: 0.0 },
    Waypoint { x: 10.0, y: 0.0 },
    Waypoint { x: 10.0, y: 10.0 },
  ]
  tour = dubins.through(waypoints, 2.0)

  // Follow it as far as the first rock.
  rocks = [Circle { center: Point { x: 10.0, y: 6.0 }, radius: 1.5 }]
  driven = if tour.first_hit(rocks) is some(hit) { tour.truncated(hit.distance) } else { tour }
  for pose in driven.sample(4.0) { Console.print("{pose.x.to_fixed(1)}, {pose.y.to_fixed(1)}") }

  // Or go round the rocks, and see how far it is to each waypoint.
  safe = dubins.around(waypoints, 2.0, rocks)
  for distance in safe.waypoint_distances { Console.print(distance.to_fixed(2)) }  // 0.00, 10.07, 20.74

  // Plan the way home from where you've got to, and join it on.
  trip = safe.joined_to(dubins.shortest(safe.end(), start, 2.0))
  Console.print(trip.length().to_fixed(2))  // 40.28
}
```

Lengths are in any unit that you like. Headings are in radians: 0 faces along the x axis, and a left turn is toward the y axis. So on a screen whose y axis points down, left looks like right. Headings come back above -π and up to π.

demo/main.stet draws a boat's route. Build it with `stet build demo/main.stet -o tmp/demo`, and run `tmp/demo > tmp/chart.svg`.

## Calls
| Call | What it gives |
|-|-|
| `shortest(start, end, radius, tolerance = 0.0)` | The shortest route between two poses. Ties go to the first of LSL, LSR, RSL, RSR, RLR and LRL (left, straight, right). |
| `through(waypoints, radius, heading_count = 32, tolerance = 0.0)` | The shortest route through the waypoints in order, with each missing heading taken from `heading_count` evenly spaced ones, starting at 0. |
| `around(waypoints, radius, circles, heading_count = 32, tolerance = 0.0)` | A route through the waypoints that touches none of the circles. For a trip between two poses, give two waypoints with headings. |
| `route.pieces()` | The arcs and lines. Each has a `shape` (`:line`, or `:arc(turn)` with a `side` and a `radius`), a `start`, an `end`, a `length` and, for an arc, a `center()`. |
| `route.legs`, `route.milestones` | The `start`, `end` and `pieces` of each leg, and the distance to each leg's end. A leg ends at a waypoint, a passing place or a cut. The chosen headings are here. |
| `route.waypoint_distances` | The distance at which it reaches each of your waypoints, beginning with 0. A route between two poses lists both, and a truncated one keeps those that are no more than its length. |
| `route.length()`, `.start`, `.end()`, `.is_empty()`, `.radius`, `.tolerance` | Its measurements, and what it was planned with. An empty route has no pieces. |
| `route.pose_at(distance)` | The pose at that distance, or the end if the route is shorter. |
| `route.sample(spacing)` | The poses at 0, `spacing`, twice that and so on, and then the end. |
| `route.truncated(distance)` | The route up to that distance, or all of it if it's shorter. |
| `route.joined_to(next)` | The route that drives this one and then `next`, which has to start where this one ends. |
| `route.first_hit(circles)`, `route.is_clear_of(circles)` | How far along it first touches a circle, and which one. Passing within the route's tolerance counts as touching. Add half your vehicle's width to each circle's radius. Only `around` steers round them. |

`through` takes time in proportion to the waypoints, and to the square of `heading_count`. With 32 headings, 10,000 waypoints took about 5 seconds.

## Going round obstacles
If the route from `through` is clear, `around` gives that very route. Otherwise it may go by any number of passing places, each of which begins a new leg:
- Each obstacle has a ring, which is wider than it by a fiftieth of the sum of its radius and the turning radius. The passing places are at 32 evenly spaced points of the ring, from the x axis, and face along it either way. A route may cross a ring.
- Each leg is the one that `shortest` gives, if that's clear, or else the shortest of the six patterns that is.
- You get the shortest route that can be made so, to within rounding. The headings are chosen along with it, so a rock may change the heading at an earlier waypoint.
- Equally long ways are settled by a fixed order of the headings and passing places, which NOTES.md gives. The order of your obstacles changes nothing, and they may overlap, repeat or be points.

**A way may exist that the passing places miss,** such as through a tight gap, and a way round may be a little longer than the best curve. The tolerance is also room that's kept from every obstacle, so here it may make a route longer, or leave no way. Each leg may miss its own end by the tolerance, as described below.

You never get a route that's blocked or stops short. After refusing bad input and bad obstacles, it fails with one of these, in this order:

| Problem | What it gives |
|-|-|
| `:waypoint_touches(touch)` | `touch.waypoint` is the first waypoint that touches an obstacle, and `touch.obstacle` is the first that this one touches. |
| `:no_way(waypoint)` | The first waypoint that no clear route reaches from the start, by way of those before it. |

These times are for 100 obstacles of radius 1 to 4, scattered over a chart that's 100 across, with a turning radius of 2. test/chart.stet measures them.

| To find | Time |
|-|-|
| A trip across the chart | 0.4 seconds |
| The same, facing away at both ends | 2 seconds |
| A route through ten waypoints | 4 seconds |
| That there's no way across | 4 seconds, after the time for any earlier waypoints |

The time grows with the waypoints, and about with the square of the obstacles: a trip past 1,000 took 18 seconds. It also grows as turning gets harder. With a turning radius of 15 among 100 smaller rocks, a trip took 1 to 8 seconds, ten waypoints 35 to 57, and no way 8.

## Joining routes
`first.joined_to(second)` gives an ordinary route, and leaves both as they were. Either may be truncated, empty or already joined, and a lap can be joined to itself.
- Their legs are kept as they are, so it may be longer than a route that's planned in one go.
- Distances count from the start of the first, so the second's milestones and waypoint distances each grow by the first's length. Samples keep their spacing across the joint.
- It lists the first's waypoints and then the second's. The second's start is left out if the first already lists a waypoint at its very end.
- It has the smaller of their turning radii, and the larger of their tolerances. **That tolerance applies to all of it,** so it may touch an obstacle that one part only cleared by a smaller one. The allowances below go by the larger radius.

**The second has to start where the first ends, facing the same way,** or the call fails with `:routes_apart`. So plan it from `first.end()`, or join a route between the two first. A gap that's within the allowance for rounding plus the tolerance is accepted. It gets one more leg, which has no pieces, so that both poses are still listed exactly.

Joining takes time in proportion to the legs. A million took 0.1 seconds in test/laps.stet.

## Rounding and limits
A target that's a hair inside the turning circle takes a whole extra loop, so differences that could be rounding are ignored. The allowance is 1e-9 of the radius plus 1e-14 of the largest coordinate, and for headings, 1e-9 radians plus 1e-14 of the larger heading. That last share of the radius is allowed in a leg's position and length too. Poses that are that near count as identical, lengths that near are tied, and a route that near an obstacle touches it. For an obstacle, the coordinates are those of its center and of the piece's start. Following a leg's pieces by their lengths can miss its end by a few times that.

You can plan again from a pose on a route, and get the rest of that route. With no tolerance, a difference that's over the allowance takes a loop, and there are three ways to get one by accident:
- Rounding poses to F32 or to a few decimals, as in a heading of 1.5708.
- Planning again thousands of times in one turn, a million radii or so from the origin, where rounding builds up.
- Planning again in the last hundredth of a radius of a straight run that's millions of radii long.

### Saying how exact your poses are
A tolerance cures all three. It's a distance, from 0 to a hundredth of the radius, and for headings it stands for the tolerance over the radius, in radians. Poses that are each out by no more than a tenth of it cost no circle, so pick ten times your largest error, or more:

| Your poses | The tolerance to pick |
|-|-|
| Kept in 32 bits | 2e-6 of the radius or of the largest coordinate, whichever is larger, for headings from -π to π. |
| Kept in 32 bits, and planned from again each frame | More, since errors pile up. A thousandth of the radius served for steps of a twentieth of it, 500 radii from the origin. |
| With 4 decimals | 0.0005 for the coordinates, and 0.0005 of the radius for the headings, whichever is larger. |
| With 3 decimals | 0.005 in the same way, which needs a radius of 0.5 or more. Headings with only 2 decimals are too rough to be sure of. |
| F64s on a chart, planned from again at each step | A thousandth of the radius is plenty. |

A leg only uses the tolerance where that saves more than a tenth of the radius, and any other leg is the very one that you get with none. It then aims at a stand-in for its end, which is a pose within the tolerance that it can reach by two turns at most. So its pieces can miss the end by the tolerance, beyond the allowance above. The route still lists your start, waypoints and end exactly, and the gap is before the leg's last turn, or else at its end. Such a leg can have no pieces, though its ends differ.

Errors that pile up past the tolerance may still cost a circle. What counts is how far they move the two poses' turning circles, in all, so errors of over a tenth in every number at once can be enough. An end that's just about one tolerance inside the turning circle can go either way from one plan to the next. And what's left can rise by up to a tenth of the radius when you plan again, since a smaller saving isn't taken.

### Bad input
Bad input fails with a `dubins.Problem`. That covers NaN, a coordinate beyond 1e100, a turning radius outside 1e-100 to 1e100, a tolerance that's negative or over a hundredth of the radius, a negative distance, a spacing that isn't positive, and no waypoints or headings. It also covers a pose that's some 1e11 radii from the origin or radians from 0, where a turn would be lost in rounding, whatever the tolerance.

## What's proved, and what's tested
The proofs are about the choosing and the bookkeeping, in floats as they're really rounded. They stop at the trigonometry, which is only tested.

Proved, for every call that returns, and at every tolerance:
- No leg has more than three pieces, every piece has some length, and every arc has exactly your radius, in truncated routes too. Where routes with different radii are joined, no arc is tighter than the smallest.
- `shortest` and `through` accept all input that's in range and isn't too coarse for the radius, and nothing else. Their routes list your start, waypoints and end exactly and in order, with the headings that you gave, after wrapping. Each leg is listed as starting where the last one ended, and so is each piece of a leg.
- Each leg of those routes has the turns and lengths of the first of LSL, LSR, RSL, RSR, RLR and LRL that's within rounding of the shortest. That's to the leg's end, or with a tolerance, to one of its stand-ins. This takes the six patterns' lengths, and the stand-ins, as given.
- A tolerance never makes a route from `shortest` or `through` longer. The leg that `shortest` gives is the very one that it gives with none, or is shorter by more than a tenth of the radius. A route keeps its tolerance when it's truncated.
- Each heading that `through` chooses is one of the evenly spaced set, after wrapping. No other combination has a smaller total, with each leg measured as `shortest` measures it at the same tolerance. An earlier heading is only passed over if it makes a longer way to the pose that's chosen next, or at the last waypoint, a longer route.
- A route from `around` has no meeting with any of your circles, so `is_clear_of` doesn't find one. As for `first_hit` below, this takes as given where one piece meets one circle. The route starts at your first waypoint, ends at your last, and has each exactly and in order at a joint between legs, with the heading that you gave, after wrapping.
- `around` fails as `through` does, and then for a bad obstacle. Otherwise it gives the very route from `through` if that's clear, or else names the first waypoint that touches an obstacle, with its first obstacle. The only other failure is `:no_way`. Whether there really is none is only tested.
- Each leg of a way round is the one from `shortest` if that's clear, or else has the turns and lengths of the first clear pattern that's within rounding of the shortest clear one.
- `waypoint_distances` has 0 and then the milestone of each waypoint, from all three calls. In every route they're in order, and none is beyond the end. Cutting a route short keeps just those that are no more than its new length.
- Milestones never decrease, and `length()` is the last. In a route that hasn't been joined, each is the one before plus its leg's pieces, except that a truncated route's last is the distance that it was cut at. `is_empty()` is true just when there are no pieces.
- `pose_at` follows the piece that the distance falls in, by what's left of that distance. `truncated` keeps all that's before the cut, shortens that piece and drops the rest. Both refuse only a negative distance or NaN.
- A route that isn't empty is sampled at its start, at whole multiples of the spacing in turn, and at its end. Any positive, finite spacing is accepted if it gives at most 1e14 steps.
- `first_hit` gives the earliest meeting of any piece with any circle, and of two at the same distance, the circle that's listed first. The start and each leg's end count too, and the distance is never beyond the route's length. `is_clear_of` is true just when there's no such meeting. Both refuse only circles that are out of range. This takes as given where one piece, or the start or a leg's end, meets one circle.
- `joined_to` accepts just the routes that meet to within the allowance and the tolerance. The joined route has the first's start, the second's end and both routes' legs unchanged, and a gap only adds one leg with no pieces. Each leg is listed as starting where the last one ended. It has the smaller radius and the larger tolerance.
- A joined route keeps the first's milestones and waypoint distances, and has each of the second's plus the first's length. None goes missing, and the second's start shares an entry just when the first lists its own end.
- Before the joint, `pose_at` gives the very pose that the first route does. After it, it follows the second's leg that the distance falls in, by what's left of that distance. That this is the second's own pose, to within rounding, is only tested.
- The allowances for rounding are worked out by the formulas above. A pose is too coarse when its allowance is over 1e-3 of the radius.

Only tested:
- Each pattern's feasibility and lengths are right. They're compared with the textbook formulas, and with routes that were driven.
- Driving the pieces really leads to the poses that they list, with no jump or kink, and so does following one part of the way.
- Identical poses give an empty route, and rounding adds no circle and settles no tie between patterns. That includes planning again from a pose on a route.
- Poses that are out by a tenth of the tolerance cost no circle, also when planning again and again. A leg's pieces miss its end by no more than the tolerance, beyond the allowance.
- Where one piece meets one circle, however small, and that a miss within the allowance or the tolerance is a touch. That's compared with a plain model of the nearest approach.
- A route that's truncated at a hit still touches it, and a truncated route's pieces add up to its length, to within rounding.
- No other headings and passing places give `around` a shorter clear route, and `:no_way` names the first waypoint that none of them reaches. That's compared with a model that tries every leg, on charts with one or two obstacles. So is that it only uses the allowed headings and passing places.
- The way round settles ties as NOTES.md says, whatever the order of the obstacles.
- A joined route first hits an obstacle where its first part does, or else its second, if they have the same tolerance. A near miss that either part reports is still a hit.
- Sampling stops at the right multiple, headings are wrapped correctly, and there are 32 by default.

Checked on every call: no length or distance to an obstacle is negative or NaN, some pattern is feasible, and each leg that the search for a way round has picked is clear. A failure there would be a bug in the package, and panics. That no call panics is only tested. Asking for more samples or headings than fit in memory stops the program.
