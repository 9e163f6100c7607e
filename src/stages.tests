import random
import ./made_up { sizes, trial_in_bytes, trial_of, trial_with }

const full = 80_000 * mib

fn predicted(peaks: [Int], bounds: [Trial] = []) -> Prediction {
  var runs = copy bounds
  for at, peak in peaks { runs.push(trial_of(sizes[at], peak)) }
  predict(Evidence.of(runs), "import", full)
}

fn Prediction.covers(self, peak: Int) -> Bool { @range.low <= peak * mib <= @range.high }

test "each kind of growth is told from the others" {
  flat = predicted([500, 500, 500, 500])
  expect flat.curve.shape is :constant and flat.range == Range { low: 475 * mib, high: 525 * mib }

  line = predicted([250, 450, 850, 1650])
  expect line.curve.shape is :linear and line.likely == 160_050 * mib
  expect line.covers(160_050) and not line.covers(140_000) and not line.covers(240_000)

  square = predicted([60, 90, 210, 690])
  expect square.curve.shape is :quadratic and square.covers(6_400_050)
  expect predicted([100, 283, 800, 2263]).curve.describe() == "n^1.50"
}

test "growth isn't hidden by a large fixed cost" {
  expect predicted([4001, 4002, 4004, 4008]).covers(4800)
  expect predicted([4001, 4004, 4016, 4064]).covers(644_000)
}

test "noise on a flat stage isn't taken for steep growth" {
  noisy = predicted([500, 503, 499, 504])
  expect noisy.curve.shape is :constant and noisy.covers(502) and not noisy.covers(5000)
}

test "a held-back run that no curve predicts gives no prediction" {
  expect predicted([100, 200, 400, each(400, 700, 1000, 5000)]) fails Unpredictable { .. }
  expect predicted([100, 200, 400, each(730, 800, 880)]) succeeds
}

test "a lower bound can refute a curve, but doesn't pull it down" {
  line = [100, 200, 400, 800]
  expect predicted(line, [trial_of(8000, 900, :hit_ceiling)]).range == predicted(line).range
  expect predicted(line, [trial_of(1600, 9000, :hit_ceiling)]) fails Unpredictable { .. }
  expect predicted(line, [trial_of(8000, 9500, :hit_ceiling)]).curve.shape is not :linear
}

// The fitting is in floats, so no claim says that a curve follows its points.
test "peaks that lie on a line or a square give a range around the truth" (
  base: u16,
  rate: u8,
  is_square: Bool,
) {
  peaks = [1, 2, 4, 8].map(n => Int(base) + Int(rate) * (if is_square { n * n } else { n }))
  truth = Int(base) + Int(rate) * (if is_square { 800 * 800 } else { 800 })
  prediction = predicted(peaks)
  expect prediction.covers(truth)
  expect prediction.range.low >= truth * mib / 4 and prediction.range.high <= 4 * truth * mib
}

test "a lower bound can rule out a bend" {
  bent = [202, 308, 532, 1028]
  expect predicted(bent, [trial_of(10, 110, :missed_peak)]).covers(1_360_100)
  expect not predicted(bent, [trial_of(10, 124, :missed_peak)]).covers(1_360_100)
}

test "a clear bend raises the top, even if a far larger stage lets it pass for a constant" {
  // The peaks are 10 + n + n² / 100.
  runs = [(10, 21), (20, 34), (40, 66), (1000, 11_010)].map(((size, peak)) => {
    trial_with(size, [[("ways", peak)], [("db", 1_200_000)]])
  })

  prediction = predict(Evidence.of(runs), "ways", full)
  expect prediction.curve.shape is :constant and prediction.covers(64_080_010)
}

test "a bend on a stage that looks flat counts only if it rises by over a tenth" {
  (fixed, counts) = each((76, true), (100, false))
  rises = [(1024, 23_783), (3584, 93_529), (30_464, 1_514_610), (91_392, 9 * mib)]
  runs = rises.map(((size, rise)) => trial_in_bytes(size, fixed * mib + rise))
  prediction = predict(Evidence.of(runs), "import", 913_920)
  expect prediction.curve.shape is :constant and prediction.covers(fixed + 720) == counts
}

test "setting a trial aside doesn't hide a bend that it made clear" {
  // With the first trial the peaks rise by just over a tenth, and without it by just under.
  runs = [10, 100, 1000, 5000, 45_000].map(n => {
    trial_in_bytes(n, 84_921_636 + mib * n / 45_000 + 8 * mib * n * n / (45_000 * 45_000))
  })

  prediction = predict(Evidence.of(runs, each(10, 100)), "import", 450_000)
  expect prediction.curve.shape is :constant and prediction.covers(890)

  // A lower bound says nothing of where the curve begins.
  bound = Trial { ..runs[0], ending: :hit_ceiling }
  expect not predict(Evidence.of([bound] + runs[1..], 100), "import", 450_000).covers(890)
}

// Each size is so many quarters of the one before.
type Step = Int where 5 <= it <= 80
type Distance = Int where 1 <= it <= 1_000_000

test "peaks that lie on a line plus a square never give a top below that curve" (
  smallest: u16,
  steps: [Step; 3],
  parts: [u16; 3],
  distance: Distance,
) {
  var extracts: List<Int> = [(Int(smallest) + 1) * kib]
  for at, step in steps { extracts.push(extracts[at] / 4 * step) }

  // The parts are in MiB, as they are in the largest trial.
  points = (extracts + [extracts[3] * distance]).map(size => {
    n = F64(size) / F64(extracts[3])
    bytes = F64(mib) * (F64(parts[0]) + F64(parts[1]) * n + F64(parts[2]) * n * n)
    Point { size, peak: bytes.round().to_int_clamped(0, amounts.off_the_scale) }
  })

  // A rise that's small beside the peak is only clear if the last two trials aren't far apart.
  rise = points[3].peak - points[0].peak
  if rise <= 8 * mib or (rise <= points[3].peak / 10 and steps[2] > 8) { return }

  runs = points[..4].map(point => trial_in_bytes(point.size, point.peak))
  truth = points[4]
  prediction = predict(Evidence.of(runs), "import", truth.size) catch Unpredictable { .. } {
    return
  }

  expect prediction.range.high >= truth.peak
}

// The peaks are in MiB, and vary by up to 5%.
test "a flat stage's top covers the steepest line that its peaks span" (
  noise: [u8; 4],
  distance: Distance,
) {
  peaks = noise.map(each => 5000 + Int(each))
  runs = List.filled_by(4, at => trial_of(sizes[at], peaks[at]))
  prediction = predict(Evidence.of(runs), "import", (800 + 700 * distance) * mib)
  (lowest, highest) = (peaks.sorted()[0], peaks.sorted()[3])
  if prediction.curve.shape is :constant {
    expect prediction.covers(highest + (highest - lowest) * distance)
  }
}

fn true_peak(exponent: F64, size: Int) -> F64 { 200.0 + 1000.0 * (F64(size) / 800.0).pow(exponent) }

test "the range nearly always holds the truth, when runs vary by 2%" {
  exponent = each(0.0, 1.0, 1.2, 1.5, 2.0)
  var rng = random.new(1), given = 0, right = 0
  for _ in 0..100 {
    peaks = sizes.map(size => {
      (true_peak(exponent, size) * (0.98 + 0.04 * rng.float())).round().to_int_clamped()
    })

    prediction = predicted(peaks) catch Unpredictable { .. } { continue }
    given += 1
    if prediction.covers(true_peak(exponent, full / mib).to_int_clamped()) { right += 1 }
  }

  expect given >= 90 and right * 10 >= given * 9
}
