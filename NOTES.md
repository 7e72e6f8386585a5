# Notes

## Open questions about the spec
- What should `around` do if the route from `through` is too short, and is also blocked? It refuses
  whatever `through` does, so it fails with `:too_short` and doesn't look for a way round, though that
  might be long enough. Nor does either call fall back on a worse route that wouldn't be too short.

## Rules that must always hold
1. A route takes me from my start to my end, facing the way I asked, with no jump or kink. With a
   tolerance, a leg's pieces may miss its end by three times that at most, beyond rounding, and the
   route still lists my start, waypoints and end exactly.
2. No arc is tighter than my turning radius, at any tolerance.
3. No leg has more than three pieces, at any tolerance.
4. I get the shortest pattern that's feasible, at any tolerance, and a tie always goes the same way:
   LSL, LSR, RSL, RSR, RLR, LRL. If that leg is blocked, `around` takes the shortest that's clear.
5. If I'm already there, the route is empty, and rounding never sends me round a needless circle.
   That's the rounding of F64s, and of poses that are each out by a tenth of my tolerance or less.
   Errors that pile up past the tolerance may still cost one.
6. No other combination of the evenly spaced headings gives a shorter route through my waypoints,
   with each leg as `shortest` gives it at the same tolerance. One that uses the tolerance counts as
   its length plus twice its miss, here and in rule 11, which is for `around`.
7. A route that's reported clear touches no obstacle, however small. Touching is a hit, and so is
   passing within the tolerance that the leg was planned with, even after truncating or joining.
8. A tolerance never makes my route longer. A leg only uses it to save more than a tenth of the
   radius, and any other leg is the very one that I get with none. But in `around` it's also room
   that's kept from every obstacle, so there it may make a route longer, or leave no way.
9. A route from `around` touches none of my obstacles, and `is_clear_of` says so too.
10. It visits my waypoints exactly and in order, never stops short, and keeps rules 1 to 3. A leg
    between two passing places never uses the tolerance to miss its end.
11. If the route from `through` is clear, it's that very route. Otherwise no other choice of headings
    and passing places gives a shorter clear route, beyond rounding, and I'm only told that there's
    no way if none of them gives one. The order of my obstacles never changes the length.
12. Every route lists the distance at which it reaches each of my waypoints, in order, beginning
    with 0, and no passing place. A truncated one keeps those that are no more than its length.
13. At any distance along a joined route, I'm where I would be by following its two parts in turn,
    to within rounding. Their legs are kept as they are.
14. No waypoint of either part goes missing, and they stay in order. The second's start is only left
    out if the first already lists a waypoint at its very end.
15. A route that's cut before its first hit is clear, beyond rounding.
16. A joined route is clear just when both of its parts are.
17. Between any two waypoints of a route from `through` or `around`, it's never shorter than the
    straight line by more than a hundredth of that plus three tolerances, beyond each leg's rounding.

## Other rules
- A tolerance is from 0 to a hundredth of the radius. The last bits of that limit are forgiven, so
  0.007 is accepted with a radius of 0.7, though 0.7 / 100 rounds to less.
- To save a circle, a leg aims at a pose within the tolerance of its end that it can reach by two
  turns at most. Staying put is tried first, then the nearest, and each has to save a tenth of the
  radius on the best so far. Rule 4 is then about the patterns that reach that pose.
- If a leg that aims at such a pose is blocked, `around` fits the six patterns to its true end.
- A route keeps its tolerance, so routes with different ones aren't `==`, even if their legs are.
- The set of headings starts at 0, along the x axis. So turning a list of waypoints about the origin
  can change the length of its route.
- A piece of no length is left out, so a leg can have fewer than three, and a repeated waypoint gives
  a leg with none.
- Where waypoints in a row are at exactly the same point, one with no heading takes the nearest that's
  given before it there, or else after it. Rules 6 and 11 then count that heading as given.
- One waypoint gives a route with no legs. It faces the given heading, or else 0.
- Of two combinations of headings with exactly the same total, the one whose last heading comes
  earlier in the set wins, then the one before it, and so on. Near ties there go by the rounded sums.
  Those are compared at each waypoint, so a combination that's a last bit longer where it rejoins
  another loses to it, even if their totals then round to the same number.
- Each obstacle has a ring, which is wider by a fiftieth of the sum of its radius and the turning
  radius. The passing places are at 32 evenly spaced points of it, from the x axis, facing either way
  along it. One that `shortest` would refuse, as out of range or too coarse, is left out.
- `around` refuses what `through` does, then a bad obstacle, then the first waypoint that touches an
  obstacle (naming the first that it touches), and then the first waypoint that it can't reach. Last,
  it refuses a way round that's too short.
- Of two ways round that reach a pose by exactly the same total, the one whose last leg starts at
  the earlier pose wins. A waypoint's headings come first, in their order, and then the passing
  places: by their obstacle's x, y and radius, then counterclockwise from the x axis, and at each
  point the one that faces counterclockwise first. At the last waypoint the earliest heading wins.
  Near ties go by the rounded sums, and a leg of no length may lose a tie that it would win by that
  order. It goes the same way at every call, and however the obstacles are listed.
- Of two obstacles that are reached at the same distance, the one that's listed first is reported.
- A route that's truncated at a hit ends within the tolerance of the obstacle, or at once if it starts
  there, so it still touches it.
- A miss that only rounding makes a hit is reported where a piece comes nearest, or at a piece's start
  if that's near enough. So a route that's cut a little before it can still touch, by rounding.
- Sampling leaves out the last multiple of the spacing if it's the end but for rounding. That's within
  1e-14 of the largest of the length, the radius and the end's coordinates, and half a spacing at most.
- A waypoint is at a route's very end if its distance is exactly the route's length. So a route
  that's cut a hair past a waypoint, and then joined, lists the second's start as well.
- A joined route is sampled and joined again with the rounding of the largest radius of any of its
  parts. It keeps that, its radius and its tolerance when it's truncated, even if only one part is left.
- A joined route that's cut exactly at the joint still touches what the second part's start does.
- Only memory limits the number of samples and of headings. Running out stops the caller's program.
