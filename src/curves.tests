import ./amounts { gib, mib }

fn points_on(peak_at: fn(F64) -> F64) -> List<Point> {
  [100, 200, 400].map(size => Point { size: size * mib, peak: to_amount(peak_at(F64(size * mib))) })
}

fn expect_recovered(shape: Shape, peak_at: fn(F64) -> F64) {
  predicted = fit(shape, points_on(peak_at)).at(80 * gib)
  expect F64(predicted).is_near(peak_at(F64(80 * gib)), peak_at(F64(80 * gib)) / 1e6)
}

test "each shape is recovered from points that lie on it" {
  expect_recovered(:constant, _ => 5e8)
  expect_recovered(:linear, n => 5e8 + 3.0 * n)
  expect_recovered(:n_log_n, n => 5e8 + n * n.log2())
  expect_recovered(:quadratic, n => 5e8 + n * n / 1e8)
  expect_recovered(:power, n => 5e8 + n.pow(1.37) / 100.0)
  expect fit(:power, points_on(n => n.pow(1.37))).describe() == "n^1.37"
}

test "a line plus a square is recovered too" {
  bent = bent_line(points_on(n => 5e8 + 3.0 * n + n * n / F64(gib)))
  expect (bent.at(80 * gib) - (500_000_000 + 240 * gib + 6400 * gib)).abs() < mib
}

test "no line plus a square with rising slopes fits better than the bent line" (
  peaks: [u16; 4],
  nudges: [i8; 3],
) {
  points = List.filled_by(4, at => Point { size: 1 << at, peak: peaks[at] })
  fitted = bent_line(points)
  expect fitted.slope >= 0.0 and fitted.bend >= 0.0

  (slope, bend) = if fitted.shape is :quadratic {
    (0.0, fitted.slope)
  } else {
    (fitted.slope, fitted.bend)
  }

  other = Curve {
    shape: :linear,
    base: fitted.base + F64(nudges[0]) / 10.0,
    slope: (slope + F64(nudges[1]) / 10.0).abs(),
    bend: (bend + F64(nudges[2]) / 100.0).abs(),
  }

  expect fitted.squared_error(points) <= other.squared_error(points) + 1e-3
}

test "a downward trend is taken as flat" {
  points = points_on(n => 1e9 - n)
  expect fit(each(Shape.all), points).at(80 * gib) == fit(:constant, points).at(mib)
}

test "a miss widens the range more, the further it reaches" {
  points = points_on(n => n)
  line = fit(:linear, points)
  expect line.range_at(400 * mib, points, 0) == Range { low: 380 * mib, high: 420 * mib }
  expect line.range_at(400 * mib, points, 30 * mib) == Range { low: 370 * mib, high: 430 * mib }
  expect line.range_at(1000 * mib, points, 30 * mib) == Range { low: 850 * mib, high: 1150 * mib }
}

test "a steep curve goes off the scale" {
  points = points_on(n => n * n / 1e6)
  range = fit(:quadratic, points).range_at(off_the_scale - 1, points, 0)
  expect range == Range { low: off_the_scale, high: off_the_scale }
}
