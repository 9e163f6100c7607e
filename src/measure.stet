// The command `mapfit measure`, which runs one trial for each extract.
import cli
import error
import io
import sockets
import tasks
import unix
import ./amounts { KnownSize, TypedSize, show }
import ./logbook
import ./proc { PageSize }
import ./report
import ./runner { Extract, Plan }
import ./trials { Trial }

pub data Options {
  trials: cli.File,           // the file that the trials are added to
  extracts: Extracts,         // a regional extract; give at least four, of different sizes
  ceiling: TypedSize?,        // stop a trial at this much memory (default: 90% of what's free)
  interval: Interval = 20ms,  // the pause between samples
}

pub Options is cli.Cli {
  trials as "-t --trials FILE"
  extracts as "-e --extract FILE", ceiling as "--ceiling SIZE", interval as "--interval TIME"
}

type Extracts = List<cli.File> where it.size > 0, "is needed"
type Interval = Duration where it >= 1ms, "must be at least 1ms"

pub type Importer = List<Text>
  where it.any(word => word.contains(runner.placeholder)),
    "needs \{extract} where the extract's path goes"

pub fn run(importer: Importer, options: Options) {
  // Every trial that's run is saved, under the command that it ran.
  claim before runner.run(plan, _) { plan.importer == importer }
  claim after runner.run(_, _) returned trial {
    fails or any logbook.add(_, command, _, added) returned _ {
      command == importer and identical(added, [trial])
    }
  }

  extracts = options.extracts.map(examine).sorted_by(extract => extract.size)
  ceiling = options.ceiling?.bytes else default_ceiling()
  plan = Plan { importer, ceiling, interval: options.interval, page: page_size() }
  trials_file = options.trials.path()
  logbook.add(trials_file, importer, [], [])

  for at, extract in extracts {
    Log.line("mapfit: importing {extract.name}")
    trial = without_pauses(() => runner.run(plan, extract))
    as_cleanup(() => logbook.add(trials_file, importer, [], [copy trial]))
    io.write_stdout(report.lines([
      "{trial.extract} ({show(trial.size)}): peak {report.peak_of(trial)}",
    ]))

    left = extracts.size - at - 1
    if trial.ending is :hit_ceiling and left > 0 {
      io.write_stdout("Skipped {left.with_noun("more extract", "more extracts")}.\n")
      return
    }
  }
}

// Ctrl-Z would pause only this program, and leave the importer to grow with no ceiling.
fn without_pauses<E>(trial: fn() -> Trial fails E) -> Trial {
  sockets.receive_signals([:tstp], presses => tasks.cancel_when(trial, () => {
    while presses.next() is not none {
      Log.line("mapfit: a trial can't be paused; press Ctrl-C to stop it")
    }
  }))
}

fn examine(file: cli.File) -> Extract {
  stat = io.stat(file.path()) else fail io.error(file.path(), :missing)
  if stat.kind is :folder { fail io.error(file.path(), :is_folder) }
  if stat.kind is not :file { fail io.error(file.path(), :not_file) }
  size = KnownSize.of(stat.size) else fail error.other("{file} is empty")
  Extract { path: file.path(), name: file.text(), size }
}

fn page_size() -> PageSize {
  if Machine.memory() is :ok(memory) and PageSize.of(memory.page) is some(page) { return page }
  fail error.other("can't tell the size of this machine's pages")
}

// The tenth that's left over is for what the importer takes between two samples.
fn default_ceiling() -> KnownSize {
  :ok(memory) =
    Machine.memory() else fail error.other("can't tell how much memory is free; give --ceiling")
  KnownSize.of(memory.available / 10 * 9) else fail error.other("no memory is free")
}
