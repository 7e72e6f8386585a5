# Notes

## Open questions about the spec
- **Which fixed order settles ties?** The spec doesn't give one. It's LSL, LSR, RSL, RSR, RLR, LRL.
- **Does touching an obstacle count as hitting it?** It does here, since that's the safer answer.
- **Where does the evenly spaced set of headings begin?** At 0, along the x axis. So turning a list
  of waypoints about the origin can change the length of its route.
- **Whose rounding must never add a circle?** Here it's that of F64s. Of poses on the turning circle
  that are rounded to F32, about two in three take a loop, and README.md lists two rarer ways to get
  one. An option for a wider allowance would cover them all, and let a route miss its end by more.
- **Does the fixed order of ties apply to headings too?** Only to exact ties. Moving all the waypoints
  by 0.1 changed the headings of 10 in 5,000 small grids, though not their lengths. Counting near
  ties would give up "no other combination is shorter" in its last bits.
- **Should too many samples or headings be refused?** There's no limit short of 2^48, so running out
  of memory stops the caller's program. A limit would have to be an option that callers can raise.

## Rules that must always hold
1. A route takes me from my start to my end, facing the way I asked, with no jump or kink.
2. No arc is tighter than my turning radius.
3. No leg has more than three pieces.
4. I get the shortest pattern that's feasible, and a tie always goes the same way.
5. If I'm already there, the route is empty, and rounding never sends me round a needless circle.
6. No other combination of the evenly spaced headings gives a shorter route through my waypoints.
7. A route that's reported clear touches no obstacle, however small.

## Other rules
- A piece of no length is left out, so a leg can have fewer than three, and a repeated waypoint gives
  a leg with none.
- One waypoint gives a route with no legs. It faces the given heading, or else 0.
- Of two combinations of headings with exactly the same total, the one whose last heading comes
  earlier in the set wins, then the one before it, and so on. Near ties there go by the rounded sums.
  Those are compared at each waypoint, so a combination that's a last bit longer where it rejoins
  another loses to it, even if their totals then round to the same number.
- Of two obstacles that are reached at the same distance, the one that's listed first is reported.
- A route that's truncated at a hit ends on the obstacle's edge, or at once if it starts inside, so
  it still touches it.
- Sampling leaves out the last multiple of the spacing if it's the end but for rounding. That's within
  1e-14 of the largest of the length, the radius and the end's coordinates, and half a spacing at most.
- Only memory limits the number of samples and of headings.
