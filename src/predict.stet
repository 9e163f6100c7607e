// The command `mapfit forecast`, which reports on the saved trials.
import cli
import error
import io
import unix
import ./amounts { Amount, KnownSize, TypedSize }
import ./caps { Cap }
import ./evidence
import ./forecast { Capacity, Verdict }
import ./labels
import ./logbook { Logbook }
import ./report
import ./trials { Trial }

pub data Options {
  trials: cli.File,       // the file that measure wrote
  full_size: TypedSize,   // the size of the full input's file, such as 80G
  memory: TypedSize?,     // the memory that the import may use (default: this machine's)
  caps: List<Cap>,        // your word that a stage never takes more, such as postgres=4G
  from_size: TypedSize?,  // set aside the trials of extracts smaller than this
}

pub Options is cli.Cli {
  trials as "-t --trials FILE", full_size as "--full-size SIZE", memory as "--memory SIZE"
  caps as "--cap STAGE=SIZE", from_size as "--from-size SIZE"
}

fn Options.least_kept(self) -> KnownSize { @from_size?.bytes else evidence.least_size }

// Returns none if there's no forecast.
pub fn run(options: Options) -> Verdict? {
  // There's no verdict without a forecast, and the one that's printed is that forecast's.
  claim before report.of_forecast(made, _, listed, capacity, verdict) {
    listed == options.caps
      and verdict == forecast.verdict(made.range, capacity)
      and any forecast.make(_, size, assumed, from) returned earlier {
        size == options.full_size.bytes
          and assumed == options.caps
          and from == options.least_kept()
          and identical(made, earlier)
      }
  }

  claim before forecast.make(all, _, _, _) {
    any logbook.read(_) returned book { identical(all, labels.shortened(book.trials)) }
  }

  claim if succeeds and result is some(verdict) {
    any report.of_forecast(_, _, _, _, printed) returned _ { printed == verdict }
  }

  // Nothing is reported of a whole map that's smaller than every extract of it.
  claim before io.write_stdout(_) {
    any logbook.read(_) returned book {
      book.trials.is_empty() or any trial in book.trials { trial.size <= options.full_size.bytes }
    }
  }

  // Nor is anything reported with a cap that was refused.
  claim before io.write_stdout(_) {
    any caps.check(checked, _) returned _ { checked == options.caps }
  }

  // Or from a size that's above the full one, or that leaves none of the file's trials.
  claim before io.write_stdout(_) {
    if options.from_size is some(given) {
      given.bytes <= options.full_size.bytes and any logbook.read(_) returned book {
        book.trials.is_empty() or any trial in book.trials { trial.size >= given.bytes }
      }
    }
  }

  // Every report begins with the file's trials, and with how many of them were set aside.
  claim before io.write_stdout(text) {
    any report.of_trials(_, _) returned heading { text.starts_with(heading) }
  }

  claim before report.of_trials(listed, from) {
    from == (options.from_size?.bytes else evidence.least_size)
      and any logbook.read(_) returned book { identical(listed, book) }
  }

  book = logbook.read(options.trials.path())
  capacity = options.capacity()
  options.check_sizes(book.trials)
  labeled = labels.shortened(book.trials)
  caps.check(options.caps, labeled)
  print_report(book, labeled, options, capacity)
}

fn Options.capacity(self) -> Capacity {
  given = @memory else return this_machine()
  Capacity { free: given.bytes, total: given.bytes }
}

// Refuses a --from-size or a --full-size that makes no sense for these trials.
fn Options.check_sizes(self, all: [Trial]) {
  from_size = @least_kept()
  if from_size > @full_size.bytes { fail error.other("--from-size is above --full-size") }
  if all.is_empty() { return }

  if all.all(trial => trial.is_set_aside(from_size)) {
    fail error.other("--from-size leaves no trial")
  }

  if all.all(trial => trial.size > @full_size.bytes) {
    fail error.other("--full-size is smaller than every extract; does it need a unit, as in 80G?")
  }
}

// `labeled` has the book's trials, under the names that a report gives their stages.
fn print_report(book: Logbook, labeled: [Trial], options: Options, capacity: Capacity) -> Verdict? {
  proved require caps.contradict_no_trial(options.caps, labeled)

  full_size = options.full_size.bytes
  from_size = options.least_kept()
  heading = report.of_trials(book, from_size)
  made = forecast.make(labeled, full_size, options.caps, from_size) catch refusal {
    io.write_stdout("{heading}\n{report.of_refusal(refusal, book.trials, full_size)}")
    return none
  }

  verdict = forecast.verdict(made.range, capacity)
  io.write_stdout(
    "{heading}\n{report.of_forecast(made, full_size, options.caps, capacity, verdict)}"
  )
  verdict
}

fn this_machine() -> Capacity {
  if Machine.memory() is :ok(memory)
      and KnownSize.of(memory.total) is some(total)
      and Amount.of(memory.available) is some(free)
      and free <= total {
    return Capacity { free, total }
  }

  fail error.other("can't tell how much memory this machine has; give --memory")
}
