// Words a forecast, or the lack of one, for people who have to decide on a server.
import printf
import unicode
import ./amounts { KnownSize, show }
import ./caps { Cap }
import ./curves { Range }
import ./evidence
import ./forecast { Capacity, Forecast, Refusal, Verdict }
import ./logbook { Logbook }
import ./stages { Unpredictable }
import ./trials { Trial }

pub fn of_trials(book: Logbook, from_size: KnownSize) -> Text {
  claim result.ends_with(
    set_aside_line(book.trials.count(trial => trial.size < from_size), from_size)
  )

  var rows: List<List<Text>> = [["Extract", "Size", "Peak"]]
  for trial in book.trials.sorted_by(trial => trial.size) {
    rows.push([trial.extract, show(trial.size), peak_of(trial)])
  }

  var heading: List<Text> = ["Importer: {book.importer.join(" ")}"]
  if not book.servers.is_empty() { heading.push("Watching: {book.servers.join(", ")}") }
  heading.push("")
  set_aside = book.trials.count(trial => trial.is_set_aside(from_size))
  lines(heading)
    + unicode.format_table(rows, [:left, :right])
    + set_aside_line(set_aside, from_size)
}

fn set_aside_line(count: Int, from_size: KnownSize) -> Text {
  claim if count == 0 {
    result == ""
  } else {
    result.starts_with("Set aside: {count.with_noun("trial", "trials")}")
  }

  if count == 0 { return "" }
  "Set aside: {count.with_noun("trial", "trials")} smaller than {show(from_size)}\n"
}

pub fn peak_of(trial: Trial) -> Text {
  peak = show(trial.peak())
  match trial.ending {
    :finished => peak
    :hit_ceiling => "at least {peak} (stopped at the ceiling)"
    :missed_peak => "at least {peak} (sampling may have missed the peak; try a shorter --interval)"
  }
}

pub fn of_forecast(
  made: Forecast,
  full_size: KnownSize,
  assumed: [Cap],
  capacity: Capacity,
  verdict: Verdict,
) -> Text {
  var rows: List<List<Text>> = [["Stage", "Growth", "Peak on the full input"]]
  for each in made.stages {
    growth = if each.is_capped { "capped" } else { each.curve.describe() }
    rows.push([each.stage, growth, show_range(each.range)])
  }

  times = (F64(full_size) / F64(made.largest_trial)).to_fixed(1)
  var summary: List<Text> = [
    "",
    "Full input:      {show(full_size)}, {times} times the largest finished trial, which was held back",
    "Predicted peak:  {show_range(made.range)}",
    "Dominant stage:  {dominant_stage(made)}",
  ]
  if made.together.size > 1 {
    summary.push("Seen together:   {made.together.sorted().join(" + ")}")
  }

  if not assumed.is_empty() {
    listed = assumed.sorted_by(cap => cap.stage[..]).map(cap => "{cap.stage} {show(cap.most)}")
    summary.push("Assumed caps:    {listed.join(", ")}")
  }

  summary.append(["Memory:          {show_capacity(capacity)}", "", conclusion(verdict)])
  unicode.format_table(rows, []) + lines(summary)
}

fn show_range(range: Range) -> Text {
  low = show(range.low)
  high = show(range.high)
  if low == high { low } else { "{low} to {high}" }
}

fn show_capacity(capacity: Capacity) -> Text {
  total = show(capacity.total)
  if capacity.free == capacity.total {
    total
  } else {
    "{total}, of which {show(capacity.free)} is free now"
  }
}

fn dominant_stage(made: Forecast) -> Text {
  first = made.stages[0].stage
  if made.rivals.is_empty() {
    first
  } else {
    "{first}, though it could be {made.rivals.join(" or ")}"
  }
}

table conclusion(verdict: Verdict) -> Str {
  :fits      => "The whole map will fit."
  :too_big   => "The whole map will NOT fit."
  :undecided => "Too close to call. A trial on a larger extract may narrow the range."
}

pub fn of_refusal(refusal: Refusal, all: [Trial], full_size: KnownSize) -> Text {
  var text: List<Text> = match refusal {
    :too_few_sizes(found) => [
      "No forecast: trials finished at {found.with_noun("distinct size", "distinct sizes")}, and {evidence.sizes_needed} are needed.",
      "Each has to be at least a quarter larger than the one before.",
    ]
    :nothing_seen => ["No forecast: the importer ended before any sample saw it."]
    :unpredictable(failures) =>
      ["No forecast: no curve predicts every stage."] + failures.map(explain)
  }

  floor = forecast.measured_floor(all, full_size)
  if floor > 0 {
    text.push("All that's known is that a trial no larger than the full input took {show(floor)}.")
  }

  lines(text)
}

fn explain(failure: Unpredictable) -> Text {
  trial = failure.trial
  predicted = show(failure.curve.at(trial.size))
  measured = "{if trial.is_exact() { "" } else { "at least " }}{show(trial.peak_of(failure.stage))}"
  "  {failure.stage}: the closest curve ({failure.curve.describe()}) gave {predicted} for {trial.extract}, which took {measured}."
}

// Names of files and processes can hold anything, even a terminal's escape codes.
pub fn lines(texts: [Text]) -> Text {
  texts.map(text => "{printf.replace_control_chars(text)}\n").join("")
}
