// Fits growth curves to a stage's peaks, by least squares.
import ./amounts { Amount, KnownSize, off_the_scale }

// The simplest come first.
pub table Shape | label: Str {
  constant      | "constant"
  linear        | "linear"
  n_log_n       | "n log n"
  quadratic     | "quadratic"
  power         | "power"
}

pub data Point { size: KnownSize, peak: Amount }

// peak = base + slope * growth(size). Only a power has an exponent.
pub type Curve { pub readonly shape: Shape, exponent: F64 = 0.0, base: F64 = 0.0, slope: F64 = 0.0 }

// The points have to have more than one size.
pub fn fit(shape: Shape, points: [Point]) -> Curve {
  claim result.shape == shape

  if shape is not :power { return Curve { shape }.refit(points) }
  steeper = powers(points).filter(curve => curve.exponent >= 1.05)
  steeper.min_by(curve => curve.squared_error(points)) else panic("there are exponents to try")
}

// Fits every power from the square root to the cube, in steps of 0.01.
pub fn powers(points: [Point]) -> List<Curve> {
  var fitted = List<Curve>()
  for hundredths in 50..=300 {
    fitted.push(Curve { shape: :power, exponent: F64(hundredths) / 100.0 }.refit(points))
  }

  fitted
}

// Keeps the shape and the exponent. The slope is never negative, since a downward trend is noise,
// and would otherwise promise that a large enough map needs no memory.
pub fn Curve.refit(self, points: [Point]) -> Curve {
  claim result.shape == @shape and identical(result.exponent, @exponent)

  count = F64(points.size)
  mean_growth = points.sum(point => @growth(point.size)) / count
  mean_peak = points.sum(point => F64(point.peak)) / count
  variance = points.sum(point => (@growth(point.size) - mean_growth).powi(2))
  covariance =
    points.sum(point => (@growth(point.size) - mean_growth) * (F64(point.peak) - mean_peak))
  slope = if @shape is :constant or covariance <= 0.0 { 0.0 } else { covariance / variance }
  Curve { ..self, base: mean_peak - slope * mean_growth, slope }
}

fn Curve.growth(self, size: KnownSize) -> F64 {
  n = F64(size)
  match @shape {
    :constant => 0.0
    :linear => n
    :n_log_n => n * n.ln()
    :quadratic => n * n
    :power => n.pow(@exponent)
  }
}

pub fn Curve.height(self, size: KnownSize) -> F64 { @base + @slope * @growth(size) }

fn Curve.squared_error(self, points: [Point]) -> F64 {
  points.sum(point => (@height(point.size) - F64(point.peak)).powi(2))
}

// A curve can pass below zero or off the scale, and an amount of memory can't.
fn to_amount(bytes: F64) -> Amount { bytes.round().to_int_clamped(0, off_the_scale) }

pub fn Curve.at(self, size: KnownSize) -> Amount { to_amount(@height(size)) }

pub data Range { low: Amount, high: Amount } where low <= high

pub fn Range.of(amount: Amount) -> Range { Range { low: amount, high: amount } }

pub spec fn Range.covers(self, other: Range) -> Bool { @low <= other.low and other.high <= @high }

// It reaches 5% below and above the amount, as far as the scale goes.
pub spec fn Range.is_around(self, amount: Amount) -> Bool {
  @high >= min(amount + amount / 20, off_the_scale)
    and (amount == off_the_scale or @low <= amount - amount / 20)
}

pub fn Range.spanning(self, other: Range) -> Range {
  Range { low: min(@low, other.low), high: max(@high, other.high) }
}

pub fn Range.at_least(self, floor: Amount) -> Range {
  Range { low: max(@low, floor), high: max(@high, floor) }
}

// Even a perfect fit isn't trusted to better than 5%.
fn with_least_margin(amount: Amount) -> Range {
  if amount == off_the_scale { return Range.of(amount) }
  margin = amount / 20
  Range { low: amount - margin, high: min(amount + margin, off_the_scale) }
}

// The range at `size`, if the curve may be off by `miss` at each of the points. At worst it's too
// high at one end and too low at the other, and that tilt grows with the distance past them.
pub fn Curve.range_at(self, size: KnownSize, points: [Point], miss: Amount) -> Range {
  claim result.is_around(@at(size))

  growths = points.map(point => @growth(point.size))
  first = growths.min() else panic("a curve has points")
  last = growths.max() else panic("a curve has points")
  reach = if @growth(size) > last { (@growth(size) - last) / (last - first) } else { 0.0 }

  height = @height(size)
  margin = F64(miss) * (1.0 + 2.0 * reach)
  tilted = Range { low: to_amount(height - margin), high: to_amount(height + margin) }
  tilted.spanning(with_least_margin(@at(size)))
}

pub fn Curve.describe(self) -> Text {
  if @shape is :power { "n^{@exponent.to_fixed(2)}" } else { @shape.label }
}
