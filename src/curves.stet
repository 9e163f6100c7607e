// Fits growth curves to a stage's peaks, by least squares.
import ./amounts { Amount, KnownSize, off_the_scale }

// The simplest come first.
pub table Shape | label: Str {
  constant      | "constant"
  linear        | "linear"
  n_log_n       | "n log n"
  quadratic     | "quadratic"
  power         | "power"
}

pub data Point { size: KnownSize, peak: Amount }

// peak = base + slope * growth(size) + bend * size². Only a power has an exponent, and only a line
// from `bent_line` has a bend. `at` goes no higher than `cap`, though `height` does.
pub type Curve {
  pub readonly shape: Shape,
  exponent: F64 = 0.0,
  base: F64 = 0.0,
  slope: F64 = 0.0,
  bend: F64 = 0.0,
  cap: Amount = off_the_scale,
}

// The points have to have more than one size.
pub fn fit(shape: Shape, points: [Point]) -> Curve {
  claim result.shape == shape

  if shape is not :power { return Curve { shape }.refit(points) }
  steeper = powers(points).filter(curve => curve.exponent >= 1.05)
  steeper.min_by(curve => curve.squared_error(points)) else panic("there are exponents to try")
}

// Fits every power from the square root to the cube, in steps of 0.01.
pub fn powers(points: [Point]) -> List<Curve> {
  var fitted = List<Curve>()
  for hundredths in 50..=300 {
    fitted.push(Curve { shape: :power, exponent: F64(hundredths) / 100.0 }.refit(points))
  }

  fitted
}

// Fits a fixed amount plus a line plus a square, with neither slope negative.
pub fn bent_line(points: [Point]) -> Curve {
  (mean_size, sizes) = centered(points.map(point => F64(point.size)))
  (mean_square, squares) = centered(points.map(point => F64(point.size).powi(2)))
  (mean_peak, peaks) = centered(points.map(point => F64(point.peak)))

  // The bend is fitted to what a line leaves of the peaks, and of the squares.
  (peaks_slope, peaks_left) = regress(peaks, sizes)
  (squares_slope, squares_left) = regress(squares, sizes)
  (bend, _) = regress(peaks_left, squares_left)
  slope = peaks_slope - bend * squares_slope
  if slope >= 0.0 and bend >= 0.0 {
    base = mean_peak - slope * mean_size - bend * mean_square
    return Curve { shape: :linear, base, slope, bend }
  }

  // The best fit that's allowed then has a slope of zero.
  line = fit(:linear, points)
  square = fit(:quadratic, points)
  if line.squared_error(points) <= square.squared_error(points) { line } else { square }
}

// Returns their mean, and how far each is above it.
fn centered(values: [F64]) -> (F64, List<F64>) {
  mean = values.sum() / F64(values.size)
  (mean, values.map(value => value - mean))
}

// Returns the multiple of `xs` that comes closest to `ys`, and what it leaves of each.
fn regress(ys: [F64], xs: [F64]) -> (F64, List<F64>) {
  slope = List.filled_by(xs.size, at => xs[at] * ys[at]).sum() / xs.sum(x => x * x)
  (slope, List.filled_by(xs.size, at => ys[at] - slope * xs[at]))
}

// Keeps the shape, the exponent and the cap. The slope is never negative, since a downward trend is
// noise, and would otherwise promise that a large enough map needs no memory.
pub fn Curve.refit(self, points: [Point]) -> Curve {
  claim result.shape == @shape and identical(result.exponent, @exponent) and result.cap == @cap

  count = F64(points.size)
  mean_growth = points.sum(point => @growth(point.size)) / count
  mean_peak = points.sum(point => F64(point.peak)) / count
  variance = points.sum(point => (@growth(point.size) - mean_growth).powi(2))
  covariance =
    points.sum(point => (@growth(point.size) - mean_growth) * (F64(point.peak) - mean_peak))
  slope = if @shape is :constant or covariance <= 0.0 { 0.0 } else { covariance / variance }
  Curve { ..self, base: mean_peak - slope * mean_growth, slope, bend: 0.0 }
}

fn Curve.growth(self, size: KnownSize) -> F64 {
  n = F64(size)
  match @shape {
    :constant => 0.0
    :linear => n
    :n_log_n => n * n.ln()
    :quadratic => n * n
    :power => n.pow(@exponent)
  }
}

pub fn Curve.height(self, size: KnownSize) -> F64 {
  @base + @slope * @growth(size) + @bend * F64(size).powi(2)
}

fn Curve.squared_error(self, points: [Point]) -> F64 {
  points.sum(point => (@height(point.size) - F64(point.peak)).powi(2))
}

// A curve can pass below zero or off the scale, and an amount of memory can't.
fn to_amount(bytes: F64) -> Amount { bytes.round().to_int_clamped(0, off_the_scale) }

pub fn Curve.at(self, size: KnownSize) -> Amount { min(to_amount(@height(size)), @cap) }

pub fn Curve.cut_off(self, cap: Amount) -> Curve {
  claim every size: KnownSize { result.at(size) == min(to_amount(@height(size)), cap) }

  Curve { ..self, cap }
}

pub data Range { low: Amount, high: Amount } where low <= high

pub fn Range.of(amount: Amount) -> Range { Range { low: amount, high: amount } }

pub spec fn Range.covers(self, other: Range) -> Bool { @low <= other.low and other.high <= @high }

// It reaches 5% below and above the amount, as far as the scale goes.
pub spec fn Range.is_around(self, amount: Amount) -> Bool {
  @high >= min(amount + amount / 20, off_the_scale)
    and (amount == off_the_scale or @low <= amount - amount / 20)
}

pub fn Range.spanning(self, other: Range) -> Range {
  Range { low: min(@low, other.low), high: max(@high, other.high) }
}

pub fn Range.at_least(self, floor: Amount) -> Range {
  Range { low: max(@low, floor), high: max(@high, floor) }
}

pub fn Range.reaching(self, top: Amount) -> Range { Range { ..self, high: max(@high, top) } }

// Even a perfect fit isn't trusted to better than 5%.
pub fn with_least_margin(amount: Amount) -> Range {
  if amount == off_the_scale { return Range.of(amount) }
  margin = amount / 20
  Range { low: amount - margin, high: min(amount + margin, off_the_scale) }
}

// The range at `size`, if the curve may be off by `miss` at each of the points. At worst it's too
// high at one end and too low at the other, and that tilt grows with the distance past them.
pub fn Curve.range_at(self, size: KnownSize, points: [Point], miss: Amount) -> Range {
  claim result.is_around(@at(size))

  growths = points.map(point => @growth(point.size))
  first = growths.min() else panic("a curve has points")
  last = growths.max() else panic("a curve has points")
  reach = if @growth(size) > last { (@growth(size) - last) / (last - first) } else { 0.0 }

  height = @height(size)
  margin = F64(miss) * (1.0 + 2.0 * reach)
  tilted = Range { low: to_amount(height - margin), high: to_amount(height + margin) }
  tilted.spanning(with_least_margin(@at(size)))
}

pub fn Curve.describe(self) -> Text {
  if @shape is :power { "n^{@exponent.to_fixed(2)}" } else { @shape.label }
}
