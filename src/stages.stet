// Tests the curves of one stage, and predicts its peak from those that pass.
import ./amounts { Amount, KnownSize, kib, mib }
import ./curves { Curve, Point, Range, Shape }
import ./evidence { Evidence }
import ./trials { Trial }

// `curve` is the simplest of those that the range covers, as it was before it saw the held-back
// runs. `likely` is where that shape puts the peak.
pub data Prediction { stage: Text, curve: Curve, likely: Amount, range: Range }

// The curve that came closest, and a run that it got wrong.
pub data Unpredictable { stage: Text, curve: Curve, trial: Trial }

// `miss` is the most that it's off by, in any run that finished.
data Candidate { curve: Curve, miss: Amount }

// How far off a curve may be. Without the last two, a helper that's too brief to be measured well
// would block the forecast.
fn allowance(trial: Trial, stage: Str) -> Amount {
  max(trial.peak_of(stage) / 10, max(trial.peak() / 100, mib))
}

// A lower bound refutes a curve that falls short of it, and no other.
fn refutes(trial: Trial, stage: Str, curve: Curve) -> Bool {
  shortfall = trial.peak_of(stage) - curve.at(trial.size)
  (if trial.is_exact() { shortfall.abs() } else { shortfall }) > allowance(trial, stage)
}

fn objection(evidence: Evidence, stage: Str, curve: Curve) -> read Trial? {
  claim if result is none { has_passed(curve, evidence, stage) }

  evidence.held_back.first_where(trial => refutes(trial, stage, curve))
    else evidence.lower_bounds.first_where(trial => refutes(trial, stage, curve))
}

fn points_of(runs: [Trial], stage: Str) -> List<Point> {
  runs.map(trial => Point { size: trial.size, peak: trial.peak_of(stage) })
}

fn candidate(curve: Curve, points: [Point]) -> Candidate {
  claim identical(result.curve, curve)

  var miss: Amount = 0
  for point in points { miss = max(miss, (curve.at(point.size) - point.peak).abs()) }
  Candidate { curve, miss }
}

fn best_miss(candidates: [Candidate]) -> Amount { candidates.map(each => each.miss).min() else 0 }

// A stage's peak varies by about this much from run to run, however small it is.
const jitter = 256 * kib

// A stage with a large fixed cost lets nearly any curve pass, and the steepest would then make the
// range useless. So a curve is dropped if another is clearly better.
fn contenders(passed: [Candidate], points: [Point]) -> List<Candidate> {
  claim every each in result {
    any other in passed { identical(each, other) }
  }

  best = best_miss(passed)
  peaks = points.map(point => point.peak)
  growth = (peaks.max() else 0) - (peaks.min() else 0)
  noise = jitter + growth / 50
  close = passed.filter(each => each.miss <= 3 * best + noise)

  // If the peaks look flat, slow growth may hide in their noise, but nothing suggests a bend.
  looks_flat = close.any(each => each.curve.shape is :constant)
  close.filter(each => not looks_flat or each.curve.shape is :constant | :linear)
}

spec fn is_tolerable(error: Int, trial: Trial, stage: Str) -> Bool {
  10 * error <= trial.peak_of(stage) or 100 * error <= trial.peak() or error <= 1 << 20
}

// The curve predicted each held-back run, and doesn't fall short of any lower bound.
pub spec fn has_passed(curve: Curve, evidence: Evidence, stage: Str) -> Bool {
  (every trial in evidence.held_back {
    is_tolerable(curve.at(trial.size) - trial.peak_of(stage), trial, stage)
      and is_tolerable(trial.peak_of(stage) - curve.at(trial.size), trial, stage)
  })
    and (every trial in evidence.lower_bounds {
      is_tolerable(trial.peak_of(stage) - curve.at(trial.size), trial, stage)
    })
}

// The test was fair, since the curve had seen only the training runs.
pub spec fn is_from_training(curve: Curve, evidence: Evidence, stage: Str) -> Bool {
  identical(curve, curves.fit(curve.shape, points_of(evidence.training, stage)))
}

pub fn predict(evidence: Evidence, stage: Str, full_size: KnownSize) -> Prediction {
  claim if succeeds {
    result.stage == stage and has_passed(result.curve, evidence, stage)
  }

  claim if succeeds { is_from_training(result.curve, evidence, stage) }

  points = points_of(evidence.training, stage) + points_of(evidence.held_back, stage)
  kept = contenders(passing_curves(evidence, stage, points), points)
  simplest = kept.first() else panic("the best curve is always a contender")

  // A curve that has passed can now learn from the held-back runs too.
  likely = simplest.curve.refit(points).at(full_size)
  var range = Range.of(likely)
  for each in kept {
    range = range.spanning(each.curve.refit(points).range_at(full_size, points, each.miss))
  }

  // A few noisy points don't fix an exponent, and far beyond them it matters more than anything. So
  // the range also covers each power that explains the runs as well. These can't make a stage pass.
  if simplest.curve.shape is not :constant {
    for power in curves.powers(points) {
      is_as_good = candidate(power, points).miss <= best_miss(kept) + jitter
      if is_as_good and objection(evidence, stage, power) is none {
        range = range.spanning(Range.of(power.at(full_size)))
      }
    }
  }

  Prediction { stage, curve: simplest.curve, likely, range }
}

// Fails if there are none.
fn passing_curves(evidence: Evidence, stage: Str, points: [Point]) -> List<Candidate> {
  claim if succeeds {
    every each in result { has_passed(each.curve, evidence, stage) }
  }

  claim if succeeds {
    every each in result { is_from_training(each.curve, evidence, stage) }
  }

  training = points_of(evidence.training, stage)
  candidates = Shape.all.map(shape => candidate(curves.fit(shape, training), points))
  passed = candidates.filter(each => objection(evidence, stage, each.curve) is none)
  if not passed.is_empty() { return passed }

  closest = candidates.min_by(each => each.miss) else panic("there are shapes")
  trial = objection(evidence, stage, closest.curve) else panic("no curve passed")
  fail Unpredictable { stage, curve: closest.curve, trial }
}
