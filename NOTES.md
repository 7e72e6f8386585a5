# Notes

## Open questions about the spec
None.

## Rules that must always hold
1. A route takes me from my start to my end, facing the way I asked, with no jump or kink. With a
   tolerance, a leg's pieces may miss its end by three times that at most, beyond rounding, and the
   route still lists my start, waypoints and end exactly.
2. No arc is tighter than my turning radius, at any tolerance.
3. No leg has more than three pieces, at any tolerance.
4. I get the shortest pattern that's feasible, at any tolerance, and a tie always goes the same way:
   LSL, LSR, RSL, RSR, RLR, LRL.
5. If I'm already there, the route is empty, and rounding never sends me round a needless circle.
   That's the rounding of F64s, and of poses that are each out by a tenth of my tolerance or less.
   Errors that pile up past the tolerance may still cost one.
6. No other combination of the evenly spaced headings gives a shorter route through my waypoints,
   with each leg measured as `shortest` measures it at the same tolerance.
7. A route that's reported clear touches no obstacle, however small. Touching is a hit, and so is
   passing within the tolerance that the route was planned with, even after it's truncated.
8. A tolerance never makes my route longer. A leg only uses it to save more than a tenth of the
   radius, and any other leg is the very one that I get with none.

## Other rules
- A tolerance is from 0 to a hundredth of the radius. The last bits of that limit are forgiven, so
  0.007 is accepted with a radius of 0.7, though 0.7 / 100 rounds to less.
- To save a circle, a leg aims at a pose within the tolerance of its end that it can reach by two
  turns at most. Staying put is tried first, then the nearest, and each has to save a tenth of the
  radius on the best so far. Rule 4 is then about the patterns that reach that pose.
- A route keeps its tolerance, so routes with different ones aren't `==`, even if their legs are.
- The set of headings starts at 0, along the x axis. So turning a list of waypoints about the origin
  can change the length of its route.
- A piece of no length is left out, so a leg can have fewer than three, and a repeated waypoint gives
  a leg with none.
- One waypoint gives a route with no legs. It faces the given heading, or else 0.
- Of two combinations of headings with exactly the same total, the one whose last heading comes
  earlier in the set wins, then the one before it, and so on. Near ties there go by the rounded sums.
  Those are compared at each waypoint, so a combination that's a last bit longer where it rejoins
  another loses to it, even if their totals then round to the same number.
- Of two obstacles that are reached at the same distance, the one that's listed first is reported.
- A route that's truncated at a hit ends on the obstacle's edge or within the tolerance of it, or at
  once if it starts inside, so it still touches it.
- A near miss is reported where a piece comes nearest, or at a piece's start if that's near enough.
  So a route that's cut a little before a near miss can still touch it.
- Sampling leaves out the last multiple of the spacing if it's the end but for rounding. That's within
  1e-14 of the largest of the length, the radius and the end's coordinates, and half a spacing at most.
- Only memory limits the number of samples and of headings. Running out stops the caller's program.
