# Reviews

## 2027-01-07, at 3871d58
Poses are x, y and heading, and obstacles are x, y and radius.

### Bugs
**1. With a tolerance, a 3 km trip through close waypoints is an empty route.**
- Input: a ship's track, as 1,001 waypoints with no headings at (0, 0), (3, 0), … (3000, 0).
  Call `through(waypoints, 500.0, tolerance: 5.0)`. That tolerance is what README.md says to pick
  for poses that are out by 0.5.
- Right answer: a straight route of 3,000, which is what no tolerance gives. The ends are 3,000
  apart, a route has no jump (rule 1), and a tolerance is for saving a circle, which this doesn't need.
- What it did: `length()` is 0, `is_empty()` is true and `sample(100.0)` has one pose. `pose_at(0.0)`
  and `truncated(0.0).end()` are at (3000, 0). The obstacle (1500, 0, 10) is hit at distance 0, and
  not near 1,490. `around` gives the same empty route if it's clear. Nothing warns of it.
- It needn't be empty to be wrong. These are all for the same 3,000, and in each the ship faces off
  its track and slides sideways. With waypoints 30 apart, the length is right.

  | Spacing | Tolerance | Length |
  |-|-|-|
  | 3 | 2 | 2,498.6 |
  | 3 | 1 | 2,944.1 |
  | 6 | 5 | 1,675.1 |
  | 10 | 5 | 2,782.2 |
  | 20 | 5 | 2,953.5 |

- Each leg alone misses by no more than rule 1 allows, and rule 6 asks for the least total. So no
  claim is broken, and the owner may have to reword a rule.

**2. Planning again from a pose on a route can add a full circle, close to the origin.** This is minor.
- Input: `route = shortest((0, 0, 0), (0.44939275, 0.02023633, 0.09), 5.0)`, which is one arc of
  0.45, with its end typed to 8 decimals. Then plan from `route.pose_at(0.1)` to the same end.
- Right answer: 0.35. README.md says that you get the rest of the route, and rule 5 that rounding adds
  no circle. The end is unchanged and was reached without one, and the new start isn't rounded.
- What it did: 31.766, and the same from `route.truncated(0.1).end()`.
- Of the 314 arcs of 0.01, 0.02, … 3.14 radians that were typed so, none looped at first, and 22 did at
  some multiple of 0.1 along. README.md does advise a tolerance for rounded poses, and 1e-6 cures this one.

### For the owner to decide
These follow the written rules, but could hurt a user.
1. **A way round can be much longer than the best, and not just "a little".** With radius 1, go from
   (9988.07, 581.71) to (9909.64, 1378.04), both 5 off the shore of the island (0, 0, 10000). `around`
   gives 2,029.9. `through`, by way of (9961.8, 981.15), is clear and 800.6 long. Should a large
   obstacle have closer passing places?
2. **Two clear routes can join into a blocked one.** Go from (0, 0, 0) to (10, 0, 0) round (5, -0.5, 1)
   with radius 1. Join on the run to (1000, 0, 0), with radius 10 and tolerance 0.1. Each is clear, but
   the joined route hits that rock at 4.915. This is NOTES.md's second open question.
3. **Obstacles that are nowhere near still cost minutes.** That same way round of 10.059 takes under a
   millisecond. With more rocks, all over 1,000 away, it took 9 s for 1,000, 53 s for 2,000 and 102 s
   for 3,000. And 300 waypoints among 100 rocks took 42 s, though just one leg was blocked.
4. **A trail that grows by joining can be slow.** 40,000 joins of one leg took 0.04 s as
   `route = route.joined_to(step)`. They took 33 s with the route in a field, and 38 s with a `catch`
   on the call, and that grows with the square. The compiler warns of a repeated copy in both.
5. **A round trip with no headings can't always be lapped.** The route through (0, 0), (10, 0),
   (10, 10), (0, 10) and (0, 0), with radius 1, starts facing 0 and ends facing -π/2. Joining it to
   itself fails with `:routes_apart`, though the ticket says that one that comes back to its start can be.
6. **A repeated waypoint can cost a circle.** Through (0, 0) facing 0.1, (0, 0) with no heading and
   (10, 1), with radius 1, is 16.333. Without the repeat it's 10.050. 0.1 isn't in the set of headings,
   but NOTES.md says that a repeated waypoint gives a leg with no pieces.

### What I tried
I called the built library from a program of my own, and compared it with models that share no code
with it. Nothing else was wrong, and nothing panicked.
- `shortest`: 545,000 ends that were reached by driving, with empty, tiny and half-circle pieces, up to
  a million radii out, with and without a tolerance. Each was planned again from partway, and two of
  those showed bug 2. As many random pairs matched the textbook formulas.
- `joined_to`: 41,000 chains of two to five routes from all three calls, some empty, cut at or a hair
  from a waypoint, with mixed radii or with gaps. I checked their poses, waypoints, cuts and samples,
  and hits by grazing and point obstacles. A way round was also lapped at scales from 1e-90 to 1e90.
- `around`: 780 blocked charts of two to four obstacles, against a plain search of every passing
  place. The lengths matched, and so did the 70 answers that there's no way.
