import ./amounts { mib }
import ./made_up { sizes, trial_of, trial_with }
import ./trials { Ending }

const full = 80_000 * mib

// Each function gives the moments of a trial of size n.
fn forecast_of(moments_at: fn(Int) -> List<List<(Str, Int)>>, more: [Trial] = []) -> Forecast {
  make(sizes.map(n => trial_with(n, moments_at(n))) + more, full)
}

fn Forecast.in_mib(self) -> (Int, Int) {
  ((@range.low + mib / 2) / mib, (@range.high + mib / 2) / mib)
}

test "stages that take turns aren't added" {
  forecast = forecast_of(n => [[("nodes", n)], [("ways", 2 * n)]])
  expect forecast.in_mib() == (152_000, 168_000) and forecast.together == ["ways"]
}

test "stages that peak together are added" {
  expect forecast_of(n => [[("nodes", n), ("ways", 2 * n)]]).in_mib() == (228_000, 252_000)
}

test "stages that overlap away from their peaks are only partly added at the low end" {
  forecast = forecast_of(n => [[("nodes", n)], [("nodes", n / 2), ("ways", 2 * n)]])
  expect forecast.in_mib() == (190_000, 252_000)
}

test "what a stage keeps while another runs isn't taken to grow with its peak" {
  forecast = forecast_of(n => [[("driver", 400 + n)], [("driver", 400), ("ways", n)]])
  expect forecast.in_mib().0 == 76_400
}

test "an overlap that only the largest trial saw isn't taken to grow at the low end" {
  forecast = forecast_of(n => {
    if n == 800 { [[("nodes", n), ("ways", 2 * n)]] } else { [[("nodes", n)], [("ways", 2 * n)]] }
  })

  expect forecast.in_mib() == (152_000, 252_000)
}

test "a helper that comes and goes doesn't hide how an overlap grows" {
  forecast = forecast_of(n => [
    if n == 200 {
      [("nodes", n), ("ways", 2 * n), ("date", 0)]
    } else {
      [("nodes", n), ("ways", 2 * n)]
    },
  ])

  expect forecast.in_mib() == (228_000, 252_000)
}

test "two stages that each overlap a third aren't added to each other" {
  forecast = forecast_of(n => [[("nodes", n), ("db", n)], [("db", n), ("ways", 2 * n)]])
  expect forecast.in_mib() == (228_000, 252_000) and forecast.together == ["db", "ways"]
}

test "an overlap that only a stopped trial saw raises the top of the range" {
  stopped = trial_with(1600, [[("nodes", 900), ("ways", 900)]], :hit_ceiling)
  expect forecast_of(n => [[("nodes", n)], [("ways", 2 * n)]], [stopped]).in_mib()
    == (152_000, 252_000)
}

test "the stage that dominates may be small in every trial" {
  forecast = forecast_of(n => [[("cache", 5000)], [("routes", n * n / 10_000)]])
  expect forecast.stages.map(each => each.stage) == ["routes", "cache"]
}

test "the faster growth dominates, even if both are off the scale" {
  runs = sizes.map(n => trial_with(n, [[("nodes", 10 * n)], [("ways", n * n / 100)]]))
  forecast = make(runs, 1000 << 50)
  expect forecast.stages.all(each => each.likely == off_the_scale)
  expect forecast.stages.map(each => each.stage) == ["ways", "nodes"]

  // Their ranges only touch, since each is a single amount.
  expect forecast.stages.all(each => each.range.low == off_the_scale)
    and forecast.rivals == ["nodes"]
}

test "a stage whose range reaches the dominant one's is named too" {
  forecast = forecast_of(n => [[("db", 17 * n)], [("nodes", 19 * n)], [("ways", 20 * n)]])
  expect forecast.stages[0].stage == "ways" and forecast.rivals == ["nodes"]

  // A stopped trial leaves these two with the very same range.
  stopped = trial_with(1600, [[("nodes", 1090)], [("ways", 1090)]], :hit_ceiling)
  expect forecast_of(_ => [[("nodes", 1000)], [("ways", 1000)]], [stopped]).rivals == ["ways"]
}

test "a stopped trial is a floor for larger inputs only" {
  flat = sizes.map(n => trial_of(n, 1000))
  expect make(flat + [trial_of(80_000, 1090, :hit_ceiling)], full).in_mib() == (1090, 1180)
  expect make(flat + [trial_of(80_001, 1090, :hit_ceiling)], full).in_mib() == (1000, 1050)
}

type Larger = Int where 800 < it <= 80_000

test "the range allows for steady growth that only a lower bound has seen" (
  need: Need,
  size: Larger,
  excess: u8,
) {
  stopped = trial_of(size, need.at(size) + excess, each(:hit_ceiling, :missed_peak))
  forecast = forecast_of(n => [[("import", need.at(n))]], [stopped]) catch :unpredictable(_) {
    expect excess >= need.at(size) / 10  // Rounding up has added as much as 1 MiB more.
    return
  }

  expect forecast.range.high / mib >= need.at(full / mib) + Int(excess) * (full / mib) / size
}

test "a helper that's only sometimes sampled doesn't block the forecast" {
  forecast = forecast_of(n => [[("ways", 2 * n)], if n == 800 { [("date", 8)] } else { [] }])
  expect forecast.in_mib() == (152_000, 168_000)
}

test "there's no forecast unless every stage has one" {
  expect forecast_of(n => [
    [("ways", n)],
    if n == 800 { [("spill", 300)] } else { [] },
  ]) fails :unpredictable([Unpredictable { stage: "spill", .. }])
  late = trial_with(1600, [[("late", 900)]], :hit_ceiling)
  expect forecast_of(n => [[("ways", n)]], [late]) fails :unpredictable(_)
  expect forecast_of(_ => []) fails :nothing_seen
  expect make([trial_of(100, 100)], full) fails :too_few_sizes(1)
}

test verdict {
  Range { low: 1, high: 60 }, Capacity { free: 60, total: 64 }  => :fits
  Range { low: 1, high: 61 }, Capacity { free: 60, total: 64 }  => :undecided
  Range { low: 64, high: 99 }, Capacity { free: 60, total: 64 } => :undecided
  Range { low: 65, high: 99 }, Capacity { free: 60, total: 64 } => :too_big
}

type Stage = nodes | ways | tiles
type Stages = List<Stage> where it.size <= 3
type Phases = List<Stages> where 1 <= it.size <= 4

test "the top of the range is that of the heaviest phase, in whatever order the trials come" (
  phases: Phases,
  rates: [u8; 3],
  is_reversed: Bool,
) {
  var runs = sizes.map(n => {
    trial_with(n, phases.map(phase => phase.map(stage => (stage.name, n * rates[Int(stage)]))))
  })

  if is_reversed { runs.reverse() }
  if phases.all(phase => phase.is_empty()) { return }

  heaviest =
    phases.map(phase => Set.of(phase).keys().sum(stage => Int(rates[Int(stage)]))).max() else 0
  expect make(runs, full).in_mib() == (76_000 * heaviest, 84_000 * heaviest)
}

// So many MiB, and so many more for each 100 MiB of input, or for the square of that. It's
// rounded up to a whole MiB.
data Need { fixed: u16, rate: u8, is_square: Bool }

fn Need.at(self, size: Int) -> Int {
  power = if @is_square { 2 } else { 1 }
  Int(@fixed) + (Int(@rate) * size.pow(power)).ceil_div(100.pow(power))
}

test "the range holds the truth, whatever part of its peak a stage keeps while the next runs" (
  kept: Need,
  freed: (u16, u8),
  next: Need,
) {
  working = Need { ..kept, fixed: freed.0, rate: freed.1 }
  forecast = forecast_of(n => [
    [("driver", kept.at(n) + working.at(n))],
    [("driver", kept.at(n)), ("ways", next.at(n))],
  ])

  truth = (kept.at(full / mib) + max(working.at(full / mib), next.at(full / mib))) * mib
  expect truth / 4 <= forecast.range.low <= truth <= forecast.range.high
}

type Peak = Int where 0 <= it <= off_the_scale / mib
type Runs = List<(KnownSize, Peak, Peak, Bool, Ending)> where it.size <= 8

test "any trials at all give a range or a refusal" (runs: Runs, full_size: KnownSize) {
  all = sizes.map(n => trial_of(n, n)) + runs.map(((size, first, second, overlaps, ending)) => {
    moments: List<List<(Str, Int)>> = if overlaps {
      [[("import", first), ("db", second)]]
    } else {
      [[("import", first)], [("db", second)]]
    }

    Trial { ..trial_with(1, moments, ending), size }
  })

  forecast = make(all, full_size) catch _ { return }
  expect forecast.stages.all(each => each.range.low <= each.likely <= each.range.high)
  expect forecast.stages.all(each => each.range.high <= forecast.range.high)
}

// The cap is in MiB.
fn capped_import(runs: [Trial], cap: Int, full_size: KnownSize = full) -> Forecast {
  make(runs, full_size, [Cap { stage: "import", most: cap * mib }])
}

test "a stage is capped only if its top would be above the cap" {
  line = sizes.map(n => trial_of(n, n))
  at_top = capped_import(line, 84_000)
  expect at_top.in_mib() == (76_000, 84_000) and not at_top.stages[0].is_capped
  below = capped_import(line, 83_999)
  expect below.in_mib() == (800, 83_999) and below.stages[0].is_capped
}

test "a stage that levels off passes only if its cap is near that level" {
  level = [trial_of(100, 300), trial_of(200, 500), trial_of(400, 900), trial_of(800, 1000)]
  expect capped_import(level, 1100).in_mib() == (1000, 1100)
  expect capped_import(level, 1101) fails :unpredictable(_)

  // A larger trial says nothing of how much a smaller input needs.
  expect capped_import(level, 1100, 200 * mib).in_mib() == (500, 1100)
}

test "a cap overrides the room for a bend or for a lower bound" {
  bent = sizes.map(n => trial_of(n, 100 + n + n * n / 5000))
  expect capped_import(bent, 200_000).in_mib() == (1028, 200_000)
  stopped = sizes.map(n => trial_of(n, 7000)) + [trial_of(1600, 7400, :hit_ceiling)]
  expect capped_import(stopped, 8000).in_mib() == (7400, 8000)
}

test "a curve that passes only when it's cut off doesn't raise a range that's below the cap" {
  runs = [trial_of(100, 850), trial_of(200, 900), trial_of(400, 1000), trial_of(800, 1000)]
  forecast = capped_import(runs, 1090, 1000 * mib)
  expect forecast.range == make(runs, 1000 * mib).range and not forecast.stages[0].is_capped

  // Further away, the room for its noise is above the cap.
  expect capped_import(runs, 1090).in_mib() == (1000, 1090)
}

test "the dominant stage is chosen by the curves as they're cut off" {
  runs = sizes.map(n => trial_with(n, [[("import", 10 * n)], [("ways", n)]]))
  under = capped_import(runs, 79_000)
  expect under.stages[0].stage == "ways" and under.rivals == ["import"]
  expect capped_import(runs, 75_000).rivals == []
  over = capped_import(runs, 81_000)
  expect over.stages[0].stage == "import" and over.rivals == ["ways"]

  // Only its top is above this cap, so it isn't ranked by the cap.
  bent = sizes.map(n => trial_with(n, [[("import", 100 + n + n * n / 5000)], [("ways", 2 * n)]]))
  expect capped_import(bent, 500_000).stages.map(each => each.stage) == ["ways", "import"]
}

// The stage follows `need` until it levels off, and the last trial's peak is off by `noise`.
test "a cap never raises a range, or contradicts a trial" (
  need: Need,
  level: u16,
  noise: u8,
  other: Need,
  last: (Larger, Ending),
  slack: (u8, Bool),
  full_size: Larger,
) {
  runs = (sizes + [last.0]).map(n => {
    peak = min(need.at(n), Int(need.fixed) + level) + if n == last.0 { Int(noise) } else { 0 }
    ending = if n == last.0 { last.1 } else { :finished }
    trial_with(n, [[("import", peak + 1)], [("import", peak / 2), ("ways", other.at(n))]], ending)
  })

  most = runs.map(trial => trial.peak_of("import") / mib).max() else panic("there are trials")
  cap = most + Int(slack.0) * if slack.1 { most } else { 1 }
  uncapped: Forecast? = make(runs, full_size * mib) catch _ { none }
  capped = capped_import(runs, cap, full_size * mib) catch _ {
    expect uncapped is none
    return
  }

  row = ranges_of(capped.stages)["import"]
  expect row.high <= cap * mib
  for trial in runs.filter(trial => trial.size <= full_size * mib) {
    expect trial.peak_of("import") <= row.low and trial.peak() <= capped.range.low
  }

  before = uncapped else return
  expect capped.range.low <= before.range.low and capped.range.high <= before.range.high
  for each in capped.stages {
    range = ranges_of(before.stages)[each.stage]
    expect each.range.low <= range.low and each.range.high <= range.high
    expect each.is_capped or each.range == range
  }
}

// Like `forecast_of`, with smaller trials that are set aside.
fn forecast_above(small: [Trial], moments_at: fn(Int) -> List<List<(Str, Int)>>) -> Forecast {
  make(sizes.map(n => trial_with(n, moments_at(n))) + small, full, from_size: sizes[0] * mib)
}

type Smaller = Int where 0 < it < 100
type SmallRuns = List<(Smaller, u8, u8)> where it.size <= 4

test "finished trials that saw nothing more than the rest did are set aside as if deleted" (
  runs: SmallRuns,
  nodes: Need,
  ways: Need,
) {
  small = runs.map(((n, first, second)) => {
    trial_with(n, [[("nodes", Int(first)), ("ways", Int(second))]])
  })

  rest = sizes.map(n => trial_with(n, [[("nodes", 255 + nodes.at(n)), ("ways", 255 + ways.at(n))]]))
  expect make(small + rest, full, from_size: 100 * mib) == make(rest, full)
}

test "the range is never below what a trial that's set aside took" {
  expect forecast_above([trial_of(50, 2000)], _ => [[("import", 1000)]]).in_mib() == (2000, 2000)
}

test "a lower bound that's set aside rules out no curve, and isn't taken to stop growing" {
  stopped = trial_of(50, 1200, each(:hit_ceiling, :missed_peak))
  expect forecast_of(_ => [[("import", 1000)]], [stopped]) fails :unpredictable(_)
  expect forecast_above([stopped], _ => [[("import", 1000)]]).in_mib() == (1200, 1200 + 200 * 1600)

  below = trial_of(50, 900, stopped.ending)
  expect forecast_above([below], _ => [[("import", 1000)]]).in_mib() == (1000, 1050)
}

test "an overlap raises the top, even if the only trial that saw it is set aside" {
  small = trial_with(50, [[("nodes", 50), ("ways", 100)]], each(Ending.all))
  forecast = forecast_above([small], n => [[("nodes", n)], [("ways", 2 * n)]])
  expect forecast.in_mib() == (152_000, 252_000) and forecast.together == ["nodes", "ways"]
}

test "a stage that no other trial saw still counts, but can't make a forecast by itself" {
  small = trial_with(50, [[("ways", 100), ("setup", 300)]])
  expect forecast_above([small], n => [[("ways", 2 * n)]]).in_mib() == (152_000, 168_300)
  expect forecast_above([small], _ => []) fails :nothing_seen
}

type AnySmallRuns = List<(Smaller, u16, u16, Ending)> where it.size <= 4

test "whatever is set aside, there's a forecast that it doesn't contradict and no cap raises" (
  runs: AnySmallRuns,
  need: Need,
  slack: u16,
) {
  small = runs.map(((n, first, second, ending)) => {
    trial_with(n, [[("import", Int(first)), ("db", Int(second))]], ending)
  })

  all = sizes.map(n => trial_of(n, need.at(n) + 1)) + small
  most = all.map(trial => trial.peak_of("import")).max() else panic("there are trials")
  uncapped = make(all, full, from_size: 100 * mib)
  capped = make(all, full, [Cap { stage: "import", most: most + Int(slack) * mib }], 100 * mib)
  expect all.all(trial => trial.peak() <= capped.range.low)
  expect capped.range.low <= uncapped.range.low and capped.range.high <= uncapped.range.high
}
