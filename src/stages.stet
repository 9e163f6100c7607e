// Tests the curves of one stage, and predicts its peak from those that pass.
import ./amounts { Amount, KnownSize, kib, mib, off_the_scale }
import ./curves { Curve, Point, Range, Shape }
import ./evidence { Evidence }
import ./trials { Trial }

// `curve` is the simplest of those that the range covers, as it was before it saw the held-back
// runs. `likely` is where that shape puts the peak, and `height` is the same before it's cut to the
// scale. If it `is_capped`, its range comes from its cap and not from its curves.
pub data Prediction {
  stage: Text,
  curve: Curve,
  likely: Amount,
  height: F64,
  range: Range,
  is_capped: Bool = false,
} where not height.is_nan()

// The curve that came closest, and a run that it got wrong.
pub data Unpredictable { stage: Text, curve: Curve, trial: Trial }

// `miss` is the most that it's off by, in any run that finished.
data Candidate { curve: Curve, miss: Amount }

// How far off a curve may be. Without the last two, a helper that's too brief to be measured well
// would block the forecast.
fn allowance(trial: Trial, stage: Str) -> Amount {
  max(trial.peak_of(stage) / 10, max(trial.peak() / 100, mib))
}

// A lower bound refutes a curve that falls short of it, and no other.
fn refutes(trial: Trial, stage: Str, curve: Curve) -> Bool {
  shortfall = trial.peak_of(stage) - curve.at(trial.size)
  (if trial.is_exact() { shortfall.abs() } else { shortfall }) > allowance(trial, stage)
}

fn objection(evidence: Evidence, stage: Str, curve: Curve) -> read Trial? {
  claim (result is none) == has_passed(curve, evidence, stage)

  evidence.held_back.first_where(trial => refutes(trial, stage, curve))
    else evidence.lower_bounds.first_where(trial => refutes(trial, stage, curve))
}

fn points_of(runs: [Trial], stage: Str) -> List<Point> {
  claim result.size == runs.size
  claim every i, run in runs {
    result[i].size == run.size and result[i].peak == (run.peaks.get(stage) else 0)
  }

  runs.map(trial => Point { size: trial.size, peak: trial.peak_of(stage) })
}

fn candidate(curve: Curve, points: [Point]) -> Candidate {
  claim identical(result.curve, curve)
  claim every point in points { (curve.at(point.size) - point.peak).abs() <= result.miss }
  claim result.miss == 0
    or any point in points { (curve.at(point.size) - point.peak).abs() == result.miss }

  var miss: Amount = 0
  for point in points { miss = max(miss, (curve.at(point.size) - point.peak).abs()) }
  Candidate { curve, miss }
}

fn best_miss(candidates: [Candidate]) -> Amount { candidates.map(each => each.miss).min() else 0 }

// A stage's peak varies by about this much from run to run, however small it is.
const jitter = 256 * kib

// A miss this small doesn't tell one curve from another.
fn noise_of(points: [Point]) -> Amount { jitter + spread_of(points) / 50 }

fn spread_of(points: [Point]) -> Amount {
  peaks = points.map(point => point.peak)
  (peaks.max() else 0) - (peaks.min() else 0)
}

// The peaks lie on the curve, and differ by over 10% and 8 MiB. A constant can pass even then, if
// the sizes are far apart.
fn clearly_follow(points: [Point], curve: Curve) -> Bool {
  spread = spread_of(points)
  candidate(curve, points).miss <= jitter
    and points.all(point => spread > max(point.peak / 10, 8 * mib))
}

// The bend needn't predict the trials that are set aside. But if it does, their rise counts too.
fn is_clear_bend(bent: Curve, evidence: Evidence, stage: Str) -> Bool {
  points = finished_points(evidence, stage)
  smaller = points_of(evidence.set_aside.filter(trial => trial.is_exact()), stage)
  clearly_follow(points, bent) or clearly_follow(smaller + points, bent)
}

// A stage looks flat if a constant is among the curves that explain it.
fn looks_flat(candidates: [Candidate]) -> Bool {
  candidates.any(each => each.curve.shape is :constant)
}

// A stage with a large fixed cost lets nearly any curve pass, and the steepest would then make the
// range useless. So a curve is dropped if another is clearly better.
fn contenders(passed: [Candidate], points: [Point]) -> List<Candidate> {
  claim every each in result {
    any other in passed { identical(each, other) }
  }

  claim every each in result { is_contender(each, passed, noise_of(points)) }
  claim every each in passed {
    if is_contender(each, passed, noise_of(points)) {
      any other in result { identical(each, other) }
    }
  }

  claim result.is_empty() == passed.is_empty()

  limit = 3 * best_miss(passed) + noise_of(points)
  close = passed.filter(each => each.miss <= limit)

  // If the peaks look flat, slow growth may hide in their noise, but nothing suggests a bend.
  close.filter(each => not looks_flat(close) or each.curve.shape is :constant | :linear)
}

spec fn is_near_best(one: Candidate, passed: [Candidate], noise: Int) -> Bool {
  every other in passed { one.miss <= 3 * other.miss + noise }
}

spec fn is_contender(one: Candidate, passed: [Candidate], noise: Int) -> Bool {
  is_near_best(one, passed, noise)
    and (one.curve.shape is :constant | :linear or every other in passed {
      if other.curve.shape is :constant { not is_near_best(other, passed, noise) }
    })
}

spec fn is_tolerable(error: Int, trial: Trial, stage: Str) -> Bool {
  10 * error <= trial.peak_of(stage) or 100 * error <= trial.peak() or error <= 1 << 20
}

// The curve predicted each held-back run, and doesn't fall short of any lower bound.
pub spec fn has_passed(curve: Curve, evidence: Evidence, stage: Str) -> Bool {
  (every trial in evidence.held_back {
    is_tolerable(curve.at(trial.size) - trial.peak_of(stage), trial, stage)
      and is_tolerable(trial.peak_of(stage) - curve.at(trial.size), trial, stage)
  })
    and (every trial in evidence.lower_bounds {
      is_tolerable(trial.peak_of(stage) - curve.at(trial.size), trial, stage)
    })
}

// The test was fair, since the curve had seen only the training runs.
pub spec fn is_from_training(curve: Curve, evidence: Evidence, stage: Str, cap: Amount) -> Bool {
  identical(curve, curves.fit(curve.shape, points_of(evidence.training, stage)).cut_off(cap))
}

// Some shape passes, when it's fitted to the training runs and cut off at the cap.
pub spec fn is_predictable(evidence: Evidence, stage: Str, cap: Amount) -> Bool {
  any shape in Shape.all {
    has_passed(curves.fit(shape, points_of(evidence.training, stage)).cut_off(cap), evidence, stage)
  }
}

// No trial that tests a curve is above the cap.
pub spec fn is_within(cap: Amount, evidence: Evidence, stage: Str) -> Bool {
  (every trial in evidence.held_back { trial.peak_of(stage) <= cap })
    and (every trial in evidence.lower_bounds { trial.peak_of(stage) <= cap })
}

// Cutting a curve off there only brings it closer to them.
pub proof fn cap_rules_out_no_stage(evidence: Evidence, stage: Str, cap: Amount) {
  require is_within(cap, evidence, stage)

  claim if is_predictable(evidence, stage, off_the_scale) { is_predictable(evidence, stage, cap) }
}

fn finished_points(evidence: Evidence, stage: Str) -> List<Point> {
  points_of(evidence.training, stage) + points_of(evidence.held_back, stage)
}

// The curves that passed, and aren't clearly worse than another that did.
fn remaining_curves(
  evidence: Evidence,
  stage: Str,
  cap: Amount = off_the_scale,
) -> List<Candidate> {
  claim succeeds == is_predictable(evidence, stage, cap)
  claim if succeeds { result.size > 0 }
  claim if succeeds {
    every each in result {
      has_passed(each.curve, evidence, stage) and is_from_training(each.curve, evidence, stage, cap)
    }
  }

  points = finished_points(evidence, stage)
  contenders(passing_curves(evidence, stage, cap, points), points)
}

// A curve that has passed can now learn from the held-back runs too.
fn Candidate.range_at(self, size: KnownSize, points: [Point]) -> Range {
  @curve.refit(points).range_at(size, points, @miss)
}

// One of the curves that passed puts the full input's peak, or an end of its margin, at `amount`.
spec fn is_supported(
  amount: Amount,
  kept: [Candidate],
  evidence: Evidence,
  stage: Str,
  full_size: KnownSize,
) -> Bool {
  points = finished_points(evidence, stage)
  (any each in kept {
    amount == each.range_at(full_size, points).low
      or amount == each.range_at(full_size, points).high
  })
    or (any power in curves.powers(points) {
      has_passed(power, evidence, stage) and amount == power.at(full_size)
    })
}

// The stage isn't flat, and a line plus a square explains its runs as well as any curve that
// remains. No trial rules that out.
spec fn may_bend(kept: [Candidate], evidence: Evidence, stage: Str) -> Bool {
  points = finished_points(evidence, stage)
  bent = curves.bent_line(points)
  has_passed(bent, evidence, stage) and every each in kept {
    (each.curve.shape is not :constant or is_clear_bend(bent, evidence, stage))
      and candidate(bent, points).miss <= each.miss + jitter
  }
}

// It's 5% above the line plus a square, as far as the scale goes.
spec fn top_of_bend(evidence: Evidence, stage: Str, full_size: KnownSize) -> Int {
  value = curves.bent_line(finished_points(evidence, stage)).at(full_size)
  min(105 * value / 100, off_the_scale)
}

// The top is above the highest peak by the peaks' spread, for each time that the sizes' spread goes
// into the distance to the full size.
pub spec fn covers_hidden_growth(
  top: Amount,
  evidence: Evidence,
  stage: Str,
  full_size: KnownSize,
) -> Bool {
  runs = evidence.training + evidence.held_back
  highest = runs.map(run => run.peak_of(stage)).max() else 0
  lowest = runs.map(run => run.peak_of(stage)).min() else 0
  largest = runs.map(run => run.size).max() else 0
  smallest = runs.map(run => run.size).min() else 0
  full_size <= largest
    or top == off_the_scale
    or (top - highest) * (largest - smallest) >= (highest - lowest) * (full_size - largest)
}

// Peaks that vary are never taken to have stopped growing, for an input that's larger than any run.
pub spec fn has_room_to_grow(
  top: Amount,
  evidence: Evidence,
  stage: Str,
  full_size: KnownSize,
) -> Bool {
  runs = evidence.training + evidence.held_back
  top == off_the_scale or (any run in runs { run.size >= full_size }) or every one in runs {
    every other in runs {
      one.peak_of(stage) == other.peak_of(stage) or top > one.peak_of(stage)
    }
  }
}

// Noise can hide growth, even if no line passes. So the peaks are taken to rise from the lowest to
// the highest between the smallest size and the largest, and to go on like that.
fn top_of_noise(evidence: Evidence, stage: Str, full_size: KnownSize) -> Amount {
  claim every top: Amount {
    covers_hidden_growth(top, evidence, stage, full_size) == (top >= result)
  }

  claim every top: Amount {
    if top >= result { has_room_to_grow(top, evidence, stage, full_size) }
  }

  runs = evidence.training + evidence.held_back
  (lowest, highest) = ends_of(runs.map(run => run.peak_of(stage)))
  (smallest, largest) = ends_of(runs.map(run => run.size))
  if full_size <= largest { return 0 }
  extended(highest, highest - lowest, largest - smallest, full_size - largest)
}

// Where a line from `start` is after `distance`, rounded up, if it gains `rise` in each `span`.
fn extended(start: Amount, rise: Amount, span: KnownSize, distance: KnownSize) -> Amount {
  claim every top: Amount {
    (top >= result) == (top == off_the_scale or (top - start) * span >= rise * distance)
  }

  Int(min(start + (i128(rise) * distance + span - 1) / span, off_the_scale))
}

fn ends_of(values: [Int]) -> (Int, Int) {
  (values.min() else panic("there are runs"), values.max() else panic("there are runs"))
}

// It explains the runs as well as the best of `kept`, and no trial rules it out.
fn is_as_good(
  curve: Curve,
  kept: [Candidate],
  points: [Point],
  evidence: Evidence,
  stage: Str,
) -> Bool {
  require kept.size > 0

  claim result
    == (has_passed(curve, evidence, stage)
      and every each in kept { candidate(curve, points).miss <= each.miss + jitter })

  candidate(curve, points).miss <= best_miss(kept) + jitter
    and objection(evidence, stage, curve) is none
}

// A square that's still small beside a line passes for a low power, and then far outgrows it.
fn room_for_bend(
  kept: [Candidate],
  evidence: Evidence,
  stage: Str,
  full_size: KnownSize,
) -> Amount {
  require kept.size > 0

  claim result
    == if may_bend(kept, evidence, stage) { top_of_bend(evidence, stage, full_size) } else { 0 }

  points = finished_points(evidence, stage)
  bent = curves.bent_line(points)
  if looks_flat(kept) and not is_clear_bend(bent, evidence, stage) { return 0 }
  if not is_as_good(bent, kept, points, evidence, stage) { return 0 }
  curves.with_least_margin(bent.at(full_size)).high
}

pub fn predict(evidence: Evidence, stage: Str, full_size: KnownSize) -> Prediction {
  claim succeeds == is_predictable(evidence, stage, off_the_scale)
  claim if succeeds {
    result.stage == stage and not result.is_capped and has_passed(result.curve, evidence, stage)
  }

  claim if succeeds {
    is_from_training(result.curve, evidence, stage, off_the_scale)
  }

  // The curve that's named is the simplest that remains.
  claim if succeeds {
    any each in remaining_curves(evidence, stage) { identical(each.curve, result.curve) }
  }

  claim if succeeds {
    every each in remaining_curves(evidence, stage) {
      Int(result.curve.shape) <= Int(each.curve.shape)
    }
  }

  claim if succeeds {
    result.likely == result.curve.refit(finished_points(evidence, stage)).at(full_size)
  }

  claim if succeeds {
    identical(result.height, result.curve.refit(finished_points(evidence, stage)).height(full_size))
  }

  claim if succeeds { result.range.is_around(result.likely) }

  // The range leaves out no remaining curve, and neither end goes further than some curve does.
  claim if succeeds {
    every each in remaining_curves(evidence, stage) {
      result.range.covers(each.range_at(full_size, finished_points(evidence, stage)))
    }
  }

  claim if succeeds {
    is_supported(result.range.low, remaining_curves(evidence, stage), evidence, stage, full_size)
  }

  claim if succeeds {
    is_supported(result.range.high, remaining_curves(evidence, stage), evidence, stage, full_size)
      or (may_bend(remaining_curves(evidence, stage), evidence, stage)
        and result.range.high == top_of_bend(evidence, stage, full_size))
      or (result.curve.shape is :constant
        and result.range.high == top_of_noise(evidence, stage, full_size))
  }

  claim if succeeds and may_bend(remaining_curves(evidence, stage), evidence, stage) {
    result.range.high >= top_of_bend(evidence, stage, full_size)
  }

  claim if succeeds and result.curve.shape is :constant {
    covers_hidden_growth(result.range.high, evidence, stage, full_size)
      and has_room_to_grow(result.range.high, evidence, stage, full_size)
  }

  points = finished_points(evidence, stage)
  kept = remaining_curves(evidence, stage)
  simplest = simplest_of(kept)
  var range = simplest.range_at(full_size, points)
  for each in kept { range = range.spanning(each.range_at(full_size, points)) }

  // A few noisy points don't fix an exponent, and far beyond them it matters more than anything. So
  // the range also covers each power that explains the runs as well. These can't make a stage pass.
  if not looks_flat(kept) {
    for power in curves.powers(points) {
      if is_as_good(power, kept, points, evidence, stage) {
        range = range.spanning(Range.of(power.at(full_size)))
      }
    }
  }

  range = range.reaching(room_for_bend(kept, evidence, stage, full_size))
  if looks_flat(kept) {
    range = range.reaching(top_of_noise(evidence, stage, full_size))
  }

  final = simplest.curve.refit(points)
  Prediction {
    stage,
    curve: simplest.curve,
    likely: final.at(full_size),
    height: final.height(full_size),
    range,
  }
}

// The curves are cut off at the cap before they're tested. They don't say where a stage levels off
// below it, so the range is all that the cap allows.
pub fn predict_capped(
  evidence: Evidence,
  stage: Str,
  full_size: KnownSize,
  cap: Amount,
) -> Prediction {
  claim succeeds == is_predictable(evidence, stage, cap)
  claim if succeeds {
    result.stage == stage and result.is_capped and result.range == Range { low: 0, high: cap }
  }

  claim if succeeds {
    has_passed(result.curve, evidence, stage)
      and is_from_training(result.curve, evidence, stage, cap)
  }

  // It's ranked by the simplest curve that remains, as that's cut off.
  claim if succeeds {
    any each in remaining_curves(evidence, stage, cap) { identical(each.curve, result.curve) }
  }

  claim if succeeds {
    every each in remaining_curves(evidence, stage, cap) {
      Int(result.curve.shape) <= Int(each.curve.shape)
    }
  }

  claim if succeeds {
    result.likely == result.curve.refit(finished_points(evidence, stage)).at(full_size)
      and result.likely <= cap
  }

  simplest = simplest_of(remaining_curves(evidence, stage, cap))
  final = simplest.curve.refit(finished_points(evidence, stage))
  Prediction {
    stage,
    curve: simplest.curve,
    likely: final.at(full_size),
    height: min(final.height(full_size), F64(cap)),
    range: Range { low: 0, high: cap },
    is_capped: true,
  }
}

fn simplest_of(kept: [Candidate]) -> Candidate {
  kept.min_by(each => Int(each.curve.shape)) else panic("the best curve remains")
}

// Fails if there are none.
fn passing_curves(evidence: Evidence, stage: Str, cap: Amount, points: [Point]) -> List<Candidate> {
  claim succeeds == is_predictable(evidence, stage, cap)
  claim if succeeds { result.size > 0 }
  claim if succeeds {
    every shape in Shape.all {
      if has_passed(
        curves.fit(shape, points_of(evidence.training, stage)).cut_off(cap),
        evidence,
        stage,
      ) {
        any each in result { each.curve.shape == shape }
      }
    }
  }

  claim if succeeds {
    every each in result { each.miss == candidate(each.curve, points).miss }
  }

  claim if succeeds {
    every each in result { has_passed(each.curve, evidence, stage) }
  }

  claim if succeeds {
    every each in result { is_from_training(each.curve, evidence, stage, cap) }
  }

  training = points_of(evidence.training, stage)
  candidates = Shape.all.map(shape => candidate(curves.fit(shape, training).cut_off(cap), points))
  passed = candidates.filter(each => objection(evidence, stage, each.curve) is none)
  if not passed.is_empty() { return passed }

  closest = candidates.min_by(each => each.miss) else panic("there are shapes")
  trial = objection(evidence, stage, closest.curve) else panic("no curve passed")
  fail Unpredictable { stage, curve: closest.curve, trial }
}
