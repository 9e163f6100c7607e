import ./made_up { reading }

fn recorded(samples: [List<Reading>]) -> Trial {
  var recorder = Recorder.new([])
  for readings in samples { _ = recorder.observe(Sample { readings }) }
  recorder.finish("town.pbf", 100, :finished)
}

test "stages that take turns aren't added" {
  trial = recorded([[reading(2, "nodes", 70)], [], [reading(3, "ways", 50)]])
  expect trial.peak() == 70 and trial.peak_of("ways") == 50 and trial.snapshots.size == 2
}

test "the workers of one program are one stage" {
  trial = recorded([[reading(2, "tiles", 30), reading(3, "tiles", 40)], [reading(4, "tiles", 60)]])
  expect trial.peak_of("tiles") == 70
}

type Stage = nodes | ways | tiles

test "a trial keeps the highest moments, and none that didn't happen" (
  samples: List<List<(Stage, u8)>>,
) {
  trial =
    recorded(samples.map(sample => sample.map(((stage, used)) => reading(2, stage.name, used))))
  expect trial.peak() == (samples.map(sample => sample.sum(each => Int(each.1))).max() else 0)

  moments = samples.filter(sample => not sample.is_empty()).map(sample => {
    var moment = Map<Text, Int>()
    for (stage, used) in sample { moment.get_or_insert(stage.name, 0) += used }
    moment
  })

  for stage in Stage.all {
    peak = moments.filter_map(moment => moment.get(stage.name)).max() else 0
    expect trial.peak_of(stage.name) == peak
  }

  for snapshot in trial.snapshots {
    expect moments.any(moment => {
      moment.size == snapshot.size and snapshot.all((stage, used) => moment.get(stage) == used)
    })
  }

  for moment in moments {
    expect trial.snapshots.any(snapshot => Set.of(snapshot.keys()) == Set.of(moment.keys()))
  }
}
