import ./amounts { mib }
import ./samples { ProcessId }

fn reading(pid: Int, stage: Str, needed: Amount) -> Reading {
  process = ProcessId { pid, start_time: 1, stage }
  Reading { process, needed, resident: needed, high_water: needed }
}

fn recorder_after(samples: [List<Reading>]) -> Recorder {
  var recorder = Recorder.new()
  for sample in samples { _ = recorder.observe(sample) }
  recorder
}

fn recorded(samples: [List<Reading>]) -> Trial {
  recorder_after(samples).finish("town.pbf", 100, :finished)
}

test "stages that take turns aren't added" {
  trial = recorded([[reading(2, "nodes", 70)], [], [reading(3, "ways", 50)]])
  expect trial.peak() == 70 and trial.peak_of("ways") == 50 and trial.snapshots.size == 2
}

test "the workers of one program are one stage" {
  trial = recorded([[reading(2, "tiles", 30), reading(3, "tiles", 40)], [reading(4, "tiles", 60)]])
  expect trial.peak_of("tiles") == 70
}

test "a spike between two samples may have been a file, so it only makes a lower bound" {
  quiet = reading(2, "sort", 10 * mib)
  samples: List<List<Reading>> = [[quiet], [Reading { ..quiet, high_water: 90 * mib }]]
  expect recorded(samples).peak() == 10 * mib and recorder_after(samples).has_missed(none)
}

test "a file that was mapped and then unmapped isn't a spike, even after a skipped sample" {
  unmapped = Reading { ..reading(2, "sort", 10 * mib), high_water: 900 * mib }
  samples: List<List<Reading>> = [
    [Reading { ..unmapped, resident: 900 * mib }],
    [unmapped],
    [],
    [unmapped],
  ]
  expect recorded(samples).peak() == 10 * mib and not recorder_after(samples).has_missed(900 * mib)
}

test "a process that was much larger than any sample counts as missed" {
  var recorder = Recorder.new()
  _ = recorder.observe([reading(2, "sort", 200 * mib)])
  expect not recorder.has_missed(220 * mib) and recorder.has_missed(221 * mib)
}

type Stage = nodes | ways | tiles

test "a trial keeps the highest moments, and none that didn't happen" (
  samples: List<List<(Stage, u8)>>,
) {
  trial =
    recorded(samples.map(sample => sample.map(((stage, used)) => reading(2, stage.name, used))))
  expect trial.peak() == (samples.map(sample => sample.sum(each => Int(each.1))).max() else 0)

  moments = samples.filter(sample => not sample.is_empty()).map(sample => {
    var moment = Map<Text, Int>()
    for (stage, used) in sample { moment.get_or_insert(stage.name, 0) += used }
    moment
  })

  for stage in Stage.all {
    peak = moments.filter_map(moment => moment.get(stage.name)).max() else 0
    expect trial.peak_of(stage.name) == peak
  }

  for snapshot in trial.snapshots {
    expect moments.any(moment => {
      moment.size == snapshot.size and snapshot.all((stage, used) => moment.get(stage) == used)
    })
  }

  for moment in moments {
    expect trial.snapshots.any(snapshot => Set.of(snapshot.keys()) == Set.of(moment.keys()))
  }
}
