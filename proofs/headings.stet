// Why the dynamic program finds the best combination, even though its sums are rounded.

part of headings

spec fn is_best_arrival(
  starts: [Pose],
  so_far: [Arrival],
  end: Pose,
  limits: Limits,
  best: Arrival,
) -> Bool {
  starts.size == so_far.size
    and best.previous < starts.size
    and best.score
      == so_far[best.previous].score + spec_leg_score(starts[best.previous], end, limits)
    and every i in 0..starts.size {
      best.score <= so_far[i].score + spec_leg_score(starts[i], end, limits)
    }
    and every i in 0..best.previous {
      best.score < so_far[i].score + spec_leg_score(starts[i], end, limits)
    }
}

spec fn are_best_arrivals(
  starts: [Pose],
  so_far: [Arrival],
  ends: [Pose],
  limits: Limits,
  row: [Arrival],
) -> Bool {
  row.size == ends.size
    and every i in 0..ends.size { is_best_arrival(starts, so_far, ends[i], limits, row[i]) }
}

spec fn is_table(choices: [List<Pose>], arrivals: [List<Arrival>], limits: Limits) -> Bool {
  0 < arrivals.size <= choices.size
    and (every i in 0..arrivals.size { arrivals[i].size == choices[i].size })
    and (every arrival in arrivals[0] { arrival.score == 0.0 })
    and every i in 1..arrivals.size {
      are_best_arrivals(choices[i - 1], arrivals[i - 1], choices[i], limits, arrivals[i])
    }
}

// No combination reaches a pose by a better way than the table has for it.
proof fn is_lower_bound(
  choices: [List<Pose>],
  arrivals: [List<Arrival>],
  picks: [Size],
  limits: Limits,
  stop: Int,
) {
  require is_table(choices, arrivals, limits),
    is_combination(choices, picks),
    0 <= stop < arrivals.size
  claim arrivals[stop][picks[stop]].score <= score_to(choices, picks, limits, stop)
  decreases stop

  if stop > 0 {
    (from, to) = (picks[stop - 1], picks[stop])
    leg = spec_leg_score(choices[stop - 1][from], choices[stop][to], limits)
    before = score_to(choices, picks, limits, stop - 1)
    is_lower_bound(choices, arrivals, picks, limits, stop - 1)
    rounding_keeps_order(arrivals[stop - 1][from].score, before, leg)
  }
}

// A combination that follows the table's links scores no more than the table says.
proof fn is_attained(
  choices: [List<Pose>],
  arrivals: [List<Arrival>],
  picks: [Size],
  limits: Limits,
  stop: Int,
) {
  require is_table(choices, arrivals, limits),
    is_combination(choices, picks),
    0 <= stop < arrivals.size
  require every i in 1..arrivals.size { picks[i - 1] == arrivals[i][picks[i]].previous }
  claim score_to(choices, picks, limits, stop) <= arrivals[stop][picks[stop]].score
  decreases stop

  if stop > 0 {
    (from, to) = (picks[stop - 1], picks[stop])
    leg = spec_leg_score(choices[stop - 1][from], choices[stop][to], limits)
    before = score_to(choices, picks, limits, stop - 1)
    is_attained(choices, arrivals, picks, limits, stop - 1)
    prove is_best_arrival(
      choices[stop - 1],
      arrivals[stop - 1],
      choices[stop][to],
      limits,
      arrivals[stop][to],
    )
    rounding_keeps_order(before, arrivals[stop - 1][from].score, leg)
  }
}

// A combination that follows the table's links from its first best arrival wins every tie.
proof fn earliest_wins(
  choices: [List<Pose>],
  arrivals: [List<Arrival>],
  picks: [Size],
  limits: Limits,
) {
  require is_table(choices, arrivals, limits),
    is_combination(choices, picks),
    arrivals.size == choices.size
  require every i in 1..arrivals.size { picks[i - 1] == arrivals[i][picks[i]].previous }

  spec last = choices.size - 1

  require every i in 0..picks[last] { arrivals[last][picks[last]].score < arrivals[last][i].score }

  claim wins_ties(choices, picks, limits)

  prove every rival: List<Size> {
    every stop in 0..choices.size { wins_tie_at(choices, picks, rival, limits, stop) }
  } by {
    is_attained(choices, arrivals, picks, limits, min(stop + 1, last))
    is_lower_bound(choices, arrivals, rival, limits, stop)
    if stop < last and is_combination(choices, rival) {
      leg = spec_leg_score(choices[stop][rival[stop]], choices[stop + 1][picks[stop + 1]], limits)
      prove is_best_arrival(
        choices[stop],
        arrivals[stop],
        choices[stop + 1][picks[stop + 1]],
        limits,
        arrivals[stop + 1][picks[stop + 1]],
      )
      rounding_keeps_order(
        arrivals[stop][rival[stop]].score,
        score_to(choices, rival, limits, stop),
        leg,
      )
    }
  }
}

proof fn rounding_keeps_order(smaller: F64, larger: F64, added: F64) {
  require 0.0 <= smaller <= larger, added >= 0.0
  claim smaller + added <= larger + added
}

// No leg of a combination scores more with a tolerance, so nor does their sum.
internal proof fn scores_no_more_with_tolerance(
  choices: [List<Pose>],
  picks: [Size],
  limits: Limits,
  stop: Int,
) {
  require is_good_radius(limits.radius), is_good_tolerance(limits.tolerance, limits.radius)

  spec none_given = Limits { radius: limits.radius }
  claim score_to(choices, picks, limits, stop) <= score_to(choices, picks, none_given, stop)

  decreases stop

  if 0 < stop < choices.size and is_combination(choices, picks) {
    (from, to) = (choices[stop - 1][picks[stop - 1]], choices[stop][picks[stop]])
    before = score_to(choices, picks, none_given, stop - 1)
    scores_no_more_with_tolerance(choices, picks, limits, stop - 1)
    score_is_between(from, to, limits)
    rounding_keeps_order(
      spec_leg_score(from, to, limits),
      spec_leg_score(from, to, none_given),
      before,
    )
  }
}
