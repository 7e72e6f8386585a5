# Notes
README.md explains the words that are used here. There are no open questions about the spec.

## Rules that must always hold
1. A route takes me from my start through my waypoints to my end, facing the way I asked, with no jump
   or kink. It lists them exactly and in order, and never stops short. A leg's pieces may miss its end
   by one tolerance at most, beyond rounding, and by rounding alone between two passing places.
2. No arc is tighter than my turning radius, and no leg has more than three pieces.
3. Each leg is the shortest pattern that's feasible, and a tie always goes the same way: LSL, LSR, RSL,
   RSR, RLR, LRL. If that leg is blocked, `around` takes the shortest that's clear.
4. If I'm already there, the route is empty, and rounding never sends me round a needless circle.
   That's the rounding of F64s, and of poses that are each out by a tenth of my tolerance or less.
5. No other choice of the evenly spaced headings gives a route with a smaller score. If that route is
   clear, `around` gives it too. Otherwise no other headings and passing places give a clear route with
   a smaller score, beyond rounding, and I'm only told that there's no way if none of them gives one.
   The order of my obstacles never changes the length.
6. A route that's reported clear touches no obstacle, however small, and every route from `around` is
   reported clear. Touching is a hit, and so is passing within the tolerance that the leg was planned
   with, even after truncating or joining. So a joined route is clear just when both its parts are,
   and a route that's cut before its first hit is clear, beyond rounding.
7. A tolerance never makes my route longer, except as room that `around` keeps from obstacles. A leg
   only uses it to save more than a tenth of the radius, and any other leg is the one I get with none.
8. Between any two waypoints of a route from `through` or `around`, it's never shorter than the
   straight line by more than a hundredth of that plus three tolerances, beyond each leg's rounding.
9. Every route lists the distance at which it reaches each of my waypoints, in order, beginning with 0,
   and no passing place. A truncated one keeps those that are no more than its length. A joined one
   keeps both parts', and only leaves out the second's start if the first lists one at its very end.
10. At any distance along a joined route, I'm where I would be by following its two parts in turn, to
    within rounding. Their legs are kept as they are.

## Other rules
- The last bits of the limit on a tolerance are forgiven, so 0.007 is accepted with a radius of 0.7,
  though 0.7 / 100 rounds to less.
- Of the stand-ins for a leg's end, staying put is tried first, and then the nearest. Each has to save
  a tenth of the radius on the best so far.
- If a leg that aims at a stand-in is blocked, `around` fits the six patterns to its true end.
- Routes with different tolerances aren't `==`, even if their legs are.
- One waypoint gives a route with no legs. It faces the given heading, or else 0.
- Of two combinations of headings with exactly the same score, the one whose last heading comes
  earlier in the set wins, then the one before it, and so on. Near ties there go by the rounded sums.
  Those are compared at each waypoint, so a combination that's a last bit worse where it rejoins
  another loses to it, even if their scores then round to the same number.
- A passing place that `shortest` would refuse, as out of range or too coarse, is left out.
- Of two ways round that reach a pose with exactly the same score, the one whose last leg starts at
  the earlier pose wins. A waypoint's headings come first, in their order, and then the passing
  places: by their obstacle's x, y and radius, then counterclockwise from the x axis, and at each
  point the one that faces counterclockwise first. At the last waypoint the earliest heading wins.
  Near ties go by the rounded sums, and a leg of no length may lose a tie that it would win by that
  order. It goes the same way at every call.
- A miss that only rounding makes a hit is reported where a piece comes nearest, or at a piece's start
  if that's near enough. So a route that's cut a little before it can still touch, by rounding.
- Sampling leaves out the last multiple of the spacing if it's the end but for rounding. That's within
  1e-14 of the largest of the length, the radius and the end's coordinates, and half a spacing at most.
- A waypoint is at a route's very end if its distance is exactly the route's length. So a route
  that's cut a hair past a waypoint, and then joined, lists the second's start as well.
- A joined route is sampled and joined again with the rounding of the largest radius of any of its
  parts. It keeps that, its radius and its tolerance when it's truncated, even if only one part is left.
- A joined route that's cut exactly at the joint still touches what the second part's start does.
