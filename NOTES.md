# Notes

## Open questions about the spec
- **Which fixed order settles ties?** The spec doesn't give one. It's LSL, LSR, RSL, RSR, RLR, LRL.
- **Does touching an obstacle count as hitting it?** It does here, since that's the safer answer.
- **Where does the evenly spaced set of headings begin?** At 0, along the x axis. So turning a list
  of waypoints about the origin can change the length of its route.

## Rules that must always hold
1. A route takes me from my start to my end, facing the way I asked, with no jump or kink.
2. No arc is tighter than my turning radius.
3. No leg has more than three pieces.
4. I get the shortest pattern that's feasible, and a tie always goes the same way.
5. If I'm already there, the route is empty, and rounding never sends me round a needless circle.
6. No other combination of the evenly spaced headings gives a shorter route through my waypoints.
7. A route that's reported clear touches no obstacle, however small.

## Other rules
- A piece of no length is left out, so a leg can have fewer than three, and a repeated waypoint gives
  a leg with none.
- One waypoint gives a route with no legs. It faces the given heading, or else 0.
- Of two combinations of headings with exactly the same total, the one whose last heading comes
  earlier in the set wins, then the one before it, and so on. Near ties there go by the rounded sums.
  Those are compared at each waypoint, so a combination that's a last bit longer where it rejoins
  another loses to it, even if their totals then round to the same number.
- Of two obstacles that are reached at the same distance, the one that's listed first is reported.
- A route that's truncated at a hit ends on the obstacle's edge, so it still touches it.
- Sampling leaves out the last multiple of the spacing if it's the end but for rounding. That's within
  1e-14 of the largest of the length, the radius and the end's coordinates, and half a spacing at most.
- Only memory limits the number of samples and of headings.
