# dubins
Shortest routes for boats, carts, fish and anything else that only moves forward and can't pivot on the spot. Give it two poses or a list of waypoints, and a turning radius. You get a list of arcs and lines that you can measure, sample, truncate and check against circular obstacles. It can also steer the route around them, and join two routes into one.

Add it to a Stet program with `stet add PATH/TO/THIS/FOLDER local/dubins`. It uses no ports.

```stet
import local/dubins { Circle, Point, Pose, Waypoint }

fn main() {
  // From one pose to another: a left turn, a straight run and a right turn.
  start = Pose { x: 0.0, y: 0.0, heading: 0.0 }
  end = Pose { x: 4.0, y: 10.0, heading: 0.0 }
  route = dubins.shortest(start, end, 2.0)
  Console.print("{route.pieces().size} pieces, {route.length().to_fixed(2)} long")  // 3 pieces, 12.28 long

  // Poses that are typed in, or kept in 32 bits, need a tolerance. With none, this takes a loop.
  corner = dubins.shortest(start, Pose { x: 2.0, y: 2.0, heading: 1.5708 }, 2.0, tolerance: 0.002)
  Console.print(corner.length().to_fixed(2))  // 3.14

  // Through waypoints. The headings that you leave out are chosen for you.
  waypoints = [
    Waypoint { x: 0.0, y: 0.0, heading: 0.0 },
    Waypoint { x: 10.0, y: 0.0 },
    Waypoint { x: 10.0, y: 10.0 },
  ]
  tour = dubins.through(waypoints, 2.0)

  // Follow it as far as the first rock.
  rocks = [Circle { center: Point { x: 10.0, y: 6.0 }, radius: 1.5 }]
  driven = if tour.first_hit(rocks) is some(hit) { tour.truncated(hit.distance) } else { tour }
  for pose in driven.sample(4.0) { Console.print("{pose.x.to_fixed(1)}, {pose.y.to_fixed(1)}") }

  // Or go round the rocks, and see how far it is to each waypoint.
  safe = dubins.around(waypoints, 2.0, rocks)
  for distance in safe.waypoint_distances { Console.print(distance.to_fixed(2)) }  // 0.00, 10.07, 20.74

  // Plan the way home from where you've got to, and join it on.
  trip = safe.joined_to(dubins.shortest(safe.end(), start, 2.0))
  Console.print(trip.length().to_fixed(2))  // 40.28
}
```

Lengths are in any unit that you like. Headings are in radians: 0 faces along the x axis, and a left turn is toward the y axis. So on a screen whose y axis points down, left looks like right. Headings come back above -π and up to π.

demo/main.stet draws a boat's route. Build it with `stet build demo/main.stet -o tmp/demo`, and run `tmp/demo > tmp/chart.svg`.

## Calls
| Call | What it gives |
|-|-|
| `shortest(start, end, radius, tolerance = 0.0)` | The shortest route between two poses. Ties go to the first of LSL, LSR, RSL, RSR, RLR and LRL (left, straight, right). |
| `through(waypoints, radius, heading_count = 32, tolerance = 0.0)` | The shortest route through the waypoints in order, with each missing heading taken from `heading_count` evenly spaced ones, starting at 0. |
| `around(waypoints, radius, circles, heading_count = 32, tolerance = 0.0)` | A route through the waypoints that touches none of the circles. For a trip between two poses, give two waypoints with headings. |
| `route.pieces()` | The arcs and lines. Each has a `shape` (`:line`, or `:arc(turn)` with a `side` and a `radius`), a `start`, an `end`, a `length` and, for an arc, a `center()`. |
| `route.legs`, `route.milestones` | The `start`, `end` and `pieces` of each leg, and the distance to each leg's end. A leg ends at a waypoint, a passing place or a cut. The chosen headings are here. |
| `route.waypoint_distances` | The distance at which it reaches each of your waypoints, beginning with 0. A route between two poses lists both, and a truncated one keeps those that are no more than its length. |
| `route.length()`, `.start`, `.end()`, `.is_empty()`, `.radius`, `.tolerance` | Its measurements, and what it was planned with. An empty route has no pieces. |
| `route.pose_at(distance)` | The pose at that distance, or the end if the route is shorter. |
| `route.sample(spacing)` | The poses at 0, `spacing`, twice that and so on, and then the end. |
| `route.truncated(distance)` | The route up to that distance, or all of it if it's shorter. |
| `route.joined_to(next)` | The route that drives this one and then `next`, which has to start where this one ends. |
| `route.first_hit(circles)`, `route.is_clear_of(circles)` | How far along it first touches a circle, and which one, as if every circle were larger by the tolerance. Add half your vehicle's width to each circle's radius. Only `around` steers round them. |

Where waypoints in a row are at exactly the same point, one with no heading takes the nearest heading that's given before it there, or else after it. So repeating a waypoint costs no circle.

**Waypoints that are close together for the radius may need more headings.** Even a straight line of them can cost a circle each, if it runs between two of the headings. With a radius of 50, (0, 0), (8, 6), … (800, 600) gives 30,419 with 32 headings, and 1,000.2 with 64.

`through` takes time in proportion to the waypoints, and to the square of `heading_count`. With 32 headings, 10,000 waypoints took about 5 seconds.

## Going round obstacles
If the route from `through` is clear, `around` gives that very route. Otherwise it may go by any number of passing places, each of which begins a new leg:
- Each obstacle has a ring, which is wider than it by a fiftieth of the sum of its radius and the turning radius. The passing places are at 32 evenly spaced points of the ring, from the x axis, and face along it either way. A route may cross a ring.
- Each leg is the one that `shortest` gives, if that's clear, or else the shortest of the six patterns that is. Passing places have no rounding to forgive, so a leg between two of them never uses the tolerance to miss its end.
- You get the shortest route that can be made so, to within rounding. The headings are chosen along with it, so a rock may change the heading at an earlier waypoint.
- Equally long ways are settled by a fixed order of the headings and passing places, which NOTES.md gives. The order of your obstacles changes nothing, and they may overlap, repeat or be points.

**A way may exist that the passing places miss,** such as through a tight gap. A way round can also be much longer than the best curve, since a large obstacle's passing places are far apart. Close to the shore of an island of radius 10,000, a trip that could be 801 is 2,030. A waypoint of your own, off the shore, cures that.

The tolerance is also room that's kept from every obstacle, so here it may make a route longer, or leave no way. Rarely, rounding a pose on a way round takes it or its next turn into that room. Planning again from it then adds a loop or is refused, even at the tolerance that's advised below. A leg to or from a waypoint may miss its end by the tolerance, as described there.

You never get a route that's blocked or stops short. After refusing whatever `through` does, and then bad obstacles, it fails with one of these, in this order:

| Problem | What it gives |
|-|-|
| `:waypoint_touches(touch)` | `touch.waypoint` is the first waypoint that touches an obstacle, and `touch.obstacle` is the first that this one touches. |
| `:no_way(waypoint)` | The first waypoint that no clear route reaches from the start, by way of those before it. |
| `:too_short` | Nothing. The way round uses the tolerance to slide too far, as described below. |

These times are for 100 obstacles of radius 1 to 4, scattered over a chart that's 100 across, with a turning radius of 2. test/chart.stet measures them.

| To find | Time |
|-|-|
| A trip across the chart | 0.4 seconds |
| The same, facing away at both ends | 2 seconds |
| A route through ten waypoints | 4 seconds |
| That there's no way across | 4 seconds, after the time for any earlier waypoints |

The time grows with the waypoints, and about with the square of the obstacles: a trip past 1,000 took 18 seconds. It also grows as turning gets harder. With a turning radius of 15 among 100 smaller rocks, a trip took 1 to 8 seconds, ten waypoints 35 to 57, and no way 8.

Once any leg is blocked, every waypoint and obstacle counts toward that time, however far off it is. One way round a rock takes under a millisecond, but took 7 seconds with 1,000 other rocks that were nowhere near. So leave out those that can't matter.

## Joining routes
`first.joined_to(second)` gives an ordinary route, and leaves both as they were. Either may be truncated, empty or already joined, and a lap can be joined to itself.
- Their legs are kept as they are, so it may be longer than a route that's planned in one go.
- Distances count from the start of the first, so the second's milestones and waypoint distances each grow by the first's length. Samples keep their spacing across the joint.
- It lists the first's waypoints and then the second's. The second's start is left out if the first already lists a waypoint at its very end.
- Each part is checked against obstacles just as it was alone, also after truncating or joining again. So it's clear just when both parts are.
- It lists the smaller of their turning radii, and the larger of their tolerances. The gap that's allowed below goes by that tolerance, and by the larger radius.

**The second has to start where the first ends, facing the same way,** or the call fails with `:routes_apart`. So plan it from `first.end()`, or join a route between the two first. A gap that's within the allowance for rounding plus the tolerance is accepted. It gets one more leg, which has no pieces, so that both poses are still listed exactly.

A round trip whose headings were chosen for you may end facing another way than it started, and then can't be joined to itself. Give its first and last waypoints the same heading.

Joining takes time in proportion to the legs. A million took 0.2 seconds in test/laps.stet. `route = route.joined_to(step)` only pays for the step's legs. But if the route is in a field, or the call has a `catch`, all of it is copied each time, and the compiler warns of that. 40,000 such joins took over 30 seconds, against 0.04.

## Rounding and limits
A target that's a hair inside the turning circle takes a whole extra loop, so differences that could be rounding are ignored. The allowance is 1e-9 of the radius plus 1e-14 of the largest coordinate, and for headings, 1e-9 radians plus 1e-14 of the larger heading. That last share of the radius is allowed in a leg's position and length too. Poses that are that near count as identical, lengths that near are tied, and a route that near an obstacle touches it. For an obstacle, the coordinates are those of its center and of the piece's start. Following a leg's pieces by their lengths can miss its end by a few times that.

You can plan again from a pose on a route, and get the rest of that route. With no tolerance, a difference that's over the allowance takes a loop, and there are three ways to get one by accident:
- Rounding poses to F32 or to a few decimals, as in a heading of 1.5708.
- Planning again thousands of times in one turn, a million radii or so from the origin, where rounding builds up.
- Planning again in the last hundredth of a radius of a straight run that's millions of radii long.

A rounded end may only take its loop when you plan again. With a radius of 5, the route from (0, 0, 0) to (0.44939275, 0.02023633, 0.09) is one arc of 0.45, but from 0.1 along that it's 31.77.

### Saying how exact your poses are
A tolerance cures all of those. It's a distance, from 0 to a hundredth of the radius, and for headings it stands for the tolerance over the radius, in radians. Poses that are each out by no more than a tenth of it cost no circle, so pick ten times your largest error, or more:

| Your poses | The tolerance to pick |
|-|-|
| Kept in 32 bits | 2e-6 of the radius or of the largest coordinate, whichever is larger, for headings from -π to π. |
| Kept in 32 bits, and planned from again each frame | More, since errors pile up. A thousandth of the radius served for steps of a twentieth of it, 500 radii from the origin. |
| With 4 decimals | 0.0005 for the coordinates, and 0.0005 of the radius for the headings, whichever is larger. |
| With 3 decimals | 0.005 in the same way, which needs a radius of 0.5 or more. Headings with only 2 decimals are too rough to be sure of. |
| F64s on a chart, planned from again at each step | A thousandth of the radius is plenty. |

A leg only uses the tolerance where that saves more than a tenth of the radius, and any other leg is the very one that you get with none. It then aims at a stand-in for its end, which is a pose within the tolerance that it can reach by two turns at most. So its pieces can miss the end by the tolerance, beyond the allowance above. The route still lists your start, waypoints and end exactly, and the gap is before the leg's last turn, or else at its end. Such a leg can have no pieces, though its ends differ.

When headings or passing places are chosen, such a leg counts as its length plus twice the distance by which its pieces miss its end. That's its score, and "shortest" means the least total score. So it costs more to slide than to drive. The distances that a route lists are still what's driven.

**The misses can still add up, so there's a limit.** Between any two waypoints, neighbors or not, a route may be shorter than the straight line by a hundredth of that line plus three tolerances, beyond each leg's allowance for rounding. If the best route is shorter still, `through` and `around` fail with `:too_short`, and you should lower the tolerance or thin the waypoints. Neither falls back on a worse route, and `around` looks for no way round if `through` refuses. With a radius of 500 and a tolerance of 5, six waypoints that are side by side, 3 apart and all facing 0, give an empty route, and seven are refused. The limit is for one call, so the misses of routes that you join can add up past it.

Errors that pile up past the tolerance may still cost a circle. What counts is how far they move the two poses' turning circles, in all, so errors of over a tenth in every number at once can be enough. An end that's just about one tolerance inside the turning circle can go either way from one plan to the next. And what's left can rise by up to a tenth of the radius when you plan again, since a smaller saving isn't taken.

### Bad input
Bad input fails with a `dubins.Problem`. That covers NaN, a coordinate beyond 1e100, a turning radius outside 1e-100 to 1e100, a tolerance that's negative or over a hundredth of the radius, a negative distance, a spacing that isn't positive, and no waypoints or headings. It also covers a pose that's some 1e11 radii from the origin or radians from 0, where a turn would be lost in rounding, whatever the tolerance.

## What's proved, and what's tested
The proofs are about the choosing and the bookkeeping, in floats as they're really rounded. They hold for every call that returns, at every tolerance.

**The geometry is only tested.** Every proof takes as given each pattern's lengths, the stand-ins for a leg's end, where driving a piece leads, where a piece or a pose touches a circle, and how a heading is wrapped. So it's proved that a route lists your poses, and only tested that its pieces get you there.

### Proved
Every route:
- No leg has more than three pieces, and every piece has some length. Every arc has exactly your radius, or in a route that joins different radii, none is tighter than the smallest.
- Each leg is listed as starting where the last one ended, and so is each piece of a leg.
- Milestones never decrease, and `length()` is the last. Unless the route was joined, each is the one before plus its leg's pieces. A truncated route's last is the distance that it was cut at.
- `waypoint_distances` starts at 0, is in order and never goes beyond the end. From `shortest`, `through` and `around`, it has the distance to each waypoint.
- `is_empty()` is true just when there are no pieces.

`shortest` and `through`:
- They accept all input that's in range and isn't too coarse for the radius, and nothing else, though `through` may then find its route too short. A pose is too coarse when its allowance for rounding is over 1e-3 of the radius. The allowances follow the formulas above.
- The route lists your start, waypoints and end exactly and in order, with the headings that you gave, after wrapping.
- Each leg is the first of LSL, LSR, RSL, RSR, RLR and LRL that's within rounding of the shortest. With a tolerance, that may be the shortest to a stand-in for its end.
- A tolerance never makes the route longer. `shortest` gives the very leg that it gives with none, or one that's shorter by more than a tenth of the radius.
- A repeated waypoint takes a heading that's given there, as described above.
- `through` chooses the other headings from the evenly spaced set, and no other combination has a smaller total, with each leg counted as its length from `shortest` plus twice the distance to any stand-in. Exact ties go to the earlier heading, as NOTES.md describes.
- `through` fails with `:too_short` just when its check of that best route says so, and never with no tolerance. That the check keeps to the limit above is only tested.

`around`:
- It refuses what `through` does, and then a bad obstacle. If the route from `through` is clear, it gives that very route. If a waypoint touches an obstacle, it names the first, with the first obstacle that this one touches. The only other failures are `:no_way` and, with a tolerance, `:too_short`.
- The route touches none of your circles, and `is_clear_of` agrees. That's because each leg is checked on every call.
- It starts at your first waypoint and ends at your last. It lists each exactly and in order, with the heading that you gave, after wrapping.
- Each leg is the one from `shortest` if that's clear, or else the first clear pattern that's within rounding of the shortest clear one. Between two passing places, that's `shortest` with no tolerance.
- The search isn't proved. That it finds the shortest way, and only says `:no_way` when there's none, is only tested.

Using a route:
- `pose_at` follows the piece that the distance falls in, by what's left of that distance. It refuses only a negative distance or NaN, and so does `truncated`.
- `truncated` keeps all that's before the cut, shortens the piece that it's in and drops the rest. It keeps the tolerance, and just the waypoint distances that are no more than the new length.
- `sample` gives the start, whole multiples of the spacing in turn, and the end, unless the route is empty. That it stops at the right multiple is only tested. It accepts any positive, finite spacing that gives at most 1e14 steps.
- `first_hit` gives the earliest touch of any circle by the start, a piece or a leg's end. Of two at the same distance, it names the circle that's listed first. The distance is never beyond the route's length.
- `is_clear_of` is true just when there's no such touch. Both calls refuse only circles that are out of range.

`joined_to`:
- It accepts just the routes that meet to within the allowance and the tolerance.
- The joined route has the first's start, the second's end and both routes' legs unchanged. A gap only adds one leg with no pieces. It lists the smaller radius and the larger tolerance.
- Each leg and pose keeps the tolerance and the allowance by which it's checked against obstacles, also when it's truncated. A pose that both parts share gets the larger room. That the route is then clear just when both parts are is only tested.
- It has the first's milestones and waypoint distances, and then each of the second's plus the first's length. None goes missing. The second's start shares an entry just when the first lists a waypoint at its very end.
- Before the joint, `pose_at` gives the very pose that the first route does. After it, it follows the right leg of the second, by what's left of the distance. That this matches the second's own pose, to within rounding, is only tested.

### Only tested
- Each pattern's feasibility and lengths are right. They're compared with the textbook formulas, and with routes that were driven.
- Driving a leg's pieces leads to the poses that they list, with no jump or kink beyond the allowance and the tolerance. So does following one part of the way.
- Identical poses give an empty route, and rounding adds no circle and settles no tie between patterns.
- Planning again from a pose on a route adds no circle, but for the cases under "Rounding and limits" and "Going round obstacles".
- Poses that are out by a tenth of the tolerance cost no circle, also when planning again and again.
- A route is found too short just when it's over the limit between some two waypoints. That's compared with a model that tries every pair.
- The miss that's counted for a leg is the one that driving its pieces gives.
- Where one piece meets one circle, however small, and that a miss within the allowance or the tolerance is a touch. That's compared with a plain model of the nearest approach.
- A route that's truncated at its first hit still touches it, and one that's truncated before it is clear, beyond rounding. A truncated route's pieces add up to its length, to within rounding.
- `around` uses only the allowed headings and passing places, and no other choice of them gives a shorter clear route. `:no_way` names the first waypoint that none of them reaches. That's compared with a model that tries every leg, on charts with one or two obstacles.
- The way round settles ties as NOTES.md says, whatever the order of the obstacles.
- A joined route first hits an obstacle where its first part does, or else its second, whatever their radii and tolerances.
- Headings are wrapped correctly, and there are 32 by default.

### Checked on every call
With a tolerance, each route from `through` or `around` is checked against the limit on how short it may be, and it's proved that none skips that check.

No length or distance to an obstacle is negative or NaN, some pattern is feasible, no stand-in is over a thirty-second of the radius from its end, and each leg that the search for a way round has picked is clear. A failure there would be a bug in the package, and panics. That no call panics is only tested. Asking for more samples or headings than fit in memory stops the program.
