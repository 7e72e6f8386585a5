# Reviews
Five of these findings have since been fixed: the first review's bug 1 and its questions 2 and 6, and
the second's bug 1 and its question 3. README.md gives the rest as limits.

## 2027-01-07, at 3871d58
Poses are x, y and heading, and obstacles are x, y and radius.

### Bugs
**1. With a tolerance, a 3 km trip through close waypoints is an empty route.**
- Input: a ship's track, as 1,001 waypoints with no headings at (0, 0), (3, 0), … (3000, 0).
  Call `through(waypoints, 500.0, tolerance: 5.0)`. That tolerance is what README.md says to pick
  for poses that are out by 0.5.
- Right answer: a straight route of 3,000, which is what no tolerance gives. The ends are 3,000
  apart, a route has no jump (rule 1), and a tolerance is for saving a circle, which this doesn't need.
- What it did: `length()` is 0, `is_empty()` is true and `sample(100.0)` has one pose. `pose_at(0.0)`
  and `truncated(0.0).end()` are at (3000, 0). The obstacle (1500, 0, 10) is hit at distance 0, and
  not near 1,490. `around` gives the same empty route if it's clear. Nothing warns of it.
- It needn't be empty to be wrong. These are all for the same 3,000, and in each the ship faces off
  its track and slides sideways. With waypoints 30 apart, the length is right.

  | Spacing | Tolerance | Length |
  |-|-|-|
  | 3 | 2 | 2,498.6 |
  | 3 | 1 | 2,944.1 |
  | 6 | 5 | 1,675.1 |
  | 10 | 5 | 2,782.2 |
  | 20 | 5 | 2,953.5 |

- Each leg alone misses by no more than rule 1 allows, and rule 6 asks for the least total. So no
  claim is broken, and the owner may have to reword a rule.

**2. Planning again from a pose on a route can add a full circle, close to the origin.** This is minor.
- Input: `route = shortest((0, 0, 0), (0.44939275, 0.02023633, 0.09), 5.0)`, which is one arc of
  0.45, with its end typed to 8 decimals. Then plan from `route.pose_at(0.1)` to the same end.
- Right answer: 0.35. README.md says that you get the rest of the route, and rule 5 that rounding adds
  no circle. The end is unchanged and was reached without one, and the new start isn't rounded.
- What it did: 31.766, and the same from `route.truncated(0.1).end()`.
- Of the 314 arcs of 0.01, 0.02, … 3.14 radians that were typed so, none looped at first, and 22 did at
  some multiple of 0.1 along. README.md does advise a tolerance for rounded poses, and 1e-6 cures this one.

### For the owner to decide
These follow the written rules, but could hurt a user.
1. **A way round can be much longer than the best, and not just "a little".** With radius 1, go from
   (9988.07, 581.71) to (9909.64, 1378.04), both 5 off the shore of the island (0, 0, 10000). `around`
   gives 2,029.9. `through`, by way of (9961.8, 981.15), is clear and 800.6 long. Should a large
   obstacle have closer passing places?
2. **Two clear routes can join into a blocked one.** Go from (0, 0, 0) to (10, 0, 0) round (5, -0.5, 1)
   with radius 1. Join on the run to (1000, 0, 0), with radius 10 and tolerance 0.1. Each is clear, but
   the joined route hits that rock at 4.915. This is NOTES.md's second open question.
3. **Obstacles that are nowhere near still cost minutes.** That same way round of 10.059 takes under a
   millisecond. With more rocks, all over 1,000 away, it took 9 s for 1,000, 53 s for 2,000 and 102 s
   for 3,000. And 300 waypoints among 100 rocks took 42 s, though just one leg was blocked.
4. **A trail that grows by joining can be slow.** 40,000 joins of one leg took 0.04 s as
   `route = route.joined_to(step)`. They took 33 s with the route in a field, and 38 s with a `catch`
   on the call, and that grows with the square. The compiler warns of a repeated copy in both.
5. **A round trip with no headings can't always be lapped.** The route through (0, 0), (10, 0),
   (10, 10), (0, 10) and (0, 0), with radius 1, starts facing 0 and ends facing -π/2. Joining it to
   itself fails with `:routes_apart`, though the ticket says that one that comes back to its start can be.
6. **A repeated waypoint can cost a circle.** Through (0, 0) facing 0.1, (0, 0) with no heading and
   (10, 1), with radius 1, is 16.333. Without the repeat it's 10.050. 0.1 isn't in the set of headings,
   but NOTES.md says that a repeated waypoint gives a leg with no pieces.

### What I tried
I called the built library from a program of my own, and compared it with models that share no code
with it. Nothing else was wrong, and nothing panicked.
- `shortest`: 545,000 ends that were reached by driving, with empty, tiny and half-circle pieces, up to
  a million radii out, with and without a tolerance. Each was planned again from partway, and two of
  those showed bug 2. As many random pairs matched the textbook formulas.
- `joined_to`: 41,000 chains of two to five routes from all three calls, some empty, cut at or a hair
  from a waypoint, with mixed radii or with gaps. I checked their poses, waypoints, cuts and samples,
  and hits by grazing and point obstacles. A way round was also lapped at scales from 1e-90 to 1e90.
- `around`: 780 blocked charts of two to four obstacles, against a plain search of every passing
  place. The lengths matched, and so did the 70 answers that there's no way.

## 2027-01-07, a second review, at 971a9c6
The code is the same as above, so that review's bugs and questions are still open.

### Bugs
**1. With a tolerance, a way round jumps 396 along a row of obstacles, on a trip of 1,000.** It's akin
to bug 1 above, but there are just two waypoints, 200 tolerances apart. So README.md's warning about
close waypoints doesn't cover it, and a cure that only looks at waypoints would miss it.
- Input: a breakwater, as the 100 obstacles (300, 0, 2), (304, 0, 2), … (696, 0, 2). Call `around`
  from (0, 0, 0) to (1000, 0, 0), with radius 500 and tolerance 5.
- Right answer: a little over 1,000. No route is shorter than the straight line, and none has a jump
  (rules 1 and 10). With no tolerance it's 1,000.29. At this tolerance, `through` by way of
  (300, 12.04, 0) and (696, 12.04, 0) is clear and 1,000.50 long, so there's no circle to save.
- What it did: the length is 606.70, in 101 legs, of which 99 have no pieces. The route goes from
  (297.65, 11.81) to (693.65, 11.81) in no distance at all. Two poses in a row from `sample(10.0)`
  are 405.8 apart. Nothing warns of it.
- Just the first five obstacles give 985.67. Wider gaps do it too: the 100 obstacles (500, 0, 5),
  (510, 0, 5), … (1490, 0, 5), on a trip to (2000, 0, 0), give 1,944.60, with misses of 375 in all.
- Each leg alone keeps rule 1, and rule 11 asks for the least total, so a rule may need rewording.
  The last test in search.tests expects a small case of this from the search.

### For the owner to decide
These follow the written rules, but could hurt a user.
1. **Close waypoints on a straight line can cost a circle each, by the line's direction.** With radius
   50 and no headings, (0, 0), (10, 0), … (1000, 0) gives 1,000. But (0, 0), (8, 6), … (800, 600) is
   just as long a line, and gives 30,418.7. With 64 headings it's 1,000.2. NOTES.md only says that
   turning the waypoints "can change the length". Should README.md say when to ask for more headings?
2. **On a way round, the tolerance that's meant to forgive rounding can cause a loop or a refusal.**
   Rule 8 allows it, but rule 5 and README.md's advice on picking a tolerance make no exception.
   Both of these take a pose from a way round, round it once to 3 decimals, and plan again at the
   advised tolerance. It's rare: 5 of 8,909 routes had a pose like them, and none did in 32 bits.
   - With radius 2 and tolerance 0.01, go from (0, 0, 0) to (26, 0, 0) past (10, 6, 6) and (16, -2, 3).
     At 15.4 along, 10.79 is left. From (15.285, 0.925, 0.211) it's 19.95, or 10.79 with no tolerance.
   - With radius 1 and tolerance 0.005, go from (0, 0, 2.7) to (12, -1, 0.4) past (7, 0, 2.5). At 9.1
     along, the pose rounds to (6.8, 2.497, 0.092), which is refused with `:waypoint_touches`.
3. **`first_hit` can be far beyond the first touch, and name a later obstacle.** Go from (0, 0, 0) to
   (2000, 0, 0), with radius 500 and tolerance 5, past the island (1000, 10001, 10000) and the rock
   (900, 0, 1). It reports the rock, at 899. Yet that route, cut at 720, hits the island. NOTES.md
   says that a cut "a little before" a near miss can still touch, and for the island alone that's 283.
   Head on, (1010, 0, 10) is hit at 1,000, but `around` refuses to start from the pose at 996.
   Should a hit be where the route first comes within the tolerance?

### What I tried
I added the package to a new program with `stet add`, and called it from there. README.md's example
prints what it says, the demo runs, and `stet release` passes. Nothing else was wrong or panicked.
- 158,000 routes were sampled, and the samples given back to `through`: exact, in 32 bits or to 4
  decimals, and the exact ones up to 5e10 radii out. None gained a circle.
- 4,190 ways round were driven, planning again at each step. With exact or 32-bit poses, what's left
  never rose by 0.3 of the radius. With 3 decimals, 39 trips were lengthened or refused.
- 9,050 charts with two to four waypoints, many on a grid for its ties, kept their lengths when
  mirrored, turned, reversed, moved and rescaled. So did 2,096 charts of 10 to 50 obstacles when
  reversed. Some of each had a tolerance, and there I allowed a change of ten times that.
- 285,000 charts had obstacles put close beside a known clear route. Six gave `:no_way`, all among
  large islands that came within a radius of that route, which README.md warns of.
- Times were in line with README.md for up to 400 obstacles, 360 headings and 10,000 waypoints. The
  slowest was 62 s, for ten waypoints among 99 points and a rock, with radius 50 and tolerance 0.5.
