// The command `mapfit measure`, which runs one trial for each extract.
import cli
import error
import io
import sockets
import tasks
import unix
import ./amounts { Amount, KnownSize, TypedSize, show }
import ./logbook
import ./proc { PageSize }
import ./report
import ./runner { Extract, Plan }
import ./sampler { Sampler }
import ./servers
import ./trials { Trial }

pub data Options {
  trials: cli.File,    // the file that the trials are added to
  extracts: Extracts,  // a regional extract; give at least four, of different sizes
  watched: List<Int>,  // a running server to measure too, with all its descendants
  // stop a trial at this much memory (default: 90% of what's free, plus the servers')
  ceiling: TypedSize?,
  interval: Interval = 20ms,  // the pause between samples
}

pub Options is cli.Cli {
  trials as "-t --trials FILE"
  extracts as "-e --extract FILE", watched as "--watch PID"
  ceiling as "--ceiling SIZE", interval as "--interval TIME"
}

type Extracts = List<cli.File> where it.size > 0, "is needed"
type Interval = Duration where it >= 1ms, "must be at least 1ms"

pub type Importer = List<Text>
  where it.any(word => word.contains(runner.placeholder)),
    "needs \{extract} where the extract's path goes"

pub fn run(importer: Importer, options: Options) {
  // Every trial that's run is saved, under the command that it ran and the servers that it watched.
  claim before runner.run(plan, _, _) { plan.importer == importer }
  claim after runner.run(plan, _, _) returned trial {
    fails or any logbook.add(_, command, names, added) returned _ {
      command == importer and names == servers.names_of(plan.servers) and identical(added, [trial])
    }
  }

  extracts = options.extracts.map(examine).sorted_by(extract => extract.size)
  watched = servers.find(options.watched)
  server_names = servers.names_of(watched)
  var sampler = Sampler.new(page_size(), watched.map(server => server.process))
  ceiling = options.ceiling?.bytes
    else default_ceiling(amounts.total(sampler.baseline().readings.map(reading => reading.needed)))
  plan = Plan { importer, servers: watched, ceiling, interval: options.interval }
  trials_file = options.trials.path()
  logbook.add(trials_file, importer, server_names, [])

  for at, extract in extracts {
    Log.line("mapfit: importing {extract.name}")
    trial = without_pauses(() => runner.run(plan, extract, edit sampler))
    as_cleanup(() => logbook.add(trials_file, importer, server_names, [copy trial]))
    io.write_stdout(report.lines([
      "{trial.extract} ({show(trial.size)}): peak {report.peak_of(trial)}",
    ]))

    left = extracts.size - at - 1
    if trial.ending is :hit_ceiling and left > 0 {
      io.write_stdout("Skipped {left.with_noun("more extract", "more extracts")}.\n")
      return
    }
  }
}

// Ctrl-Z would pause only this program, and leave the importer to grow with no ceiling.
fn without_pauses<E>(trial: fn() -> Trial fails E) -> Trial {
  sockets.receive_signals([:tstp], presses => tasks.cancel_when(trial, () => {
    while presses.next() is not none {
      Log.line("mapfit: a trial can't be paused; press Ctrl-C to stop it")
    }
  }))
}

fn examine(file: cli.File) -> Extract {
  stat = io.stat(file.path()) else fail io.error(file.path(), :missing)
  if stat.kind is :folder { fail io.error(file.path(), :is_folder) }
  if stat.kind is not :file { fail io.error(file.path(), :not_file) }
  size = KnownSize.of(stat.size) else fail error.other("{file} is empty")
  Extract { path: file.path(), name: file.text(), size }
}

fn page_size() -> PageSize {
  if Machine.memory() is :ok(memory) and PageSize.of(memory.page) is some(page) { return page }
  fail error.other("can't tell the size of this machine's pages")
}

// The tenth that's left over is for what the importer takes between two samples. What the servers
// already hold isn't free, but counts towards the ceiling.
fn default_ceiling(held_by_servers: Amount) -> KnownSize {
  :ok(memory) =
    Machine.memory() else fail error.other("can't tell how much memory is free; give --ceiling")
  KnownSize.of(memory.available / 10 * 9 + held_by_servers)
    else fail error.other("no memory is free")
}
