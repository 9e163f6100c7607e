import ./made_up { trial_with }

fn labels_of(runs: [List<Str>]) -> List<Text> {
  all = runs.map(run => trial_with(100, run.map(path => [(path, 1)])))
  shortened(all).map(trial => trial.peaks.keys().join(" "))
}

test "a program is one stage in every trial, though its folder changes" {
  expect labels_of([["ways"], ["/tmp/a/ways"], ["/tmp/b/ways"]]) == ["ways", "ways", "ways"]
}

test "files of one name keep their paths, even in a trial that saw only one of them" {
  expect labels_of([["/a/main", "/bin/sh"], ["/a/main", "/b/main"]])
    == ["/a/main sh", "/a/main /b/main"]
}

type Pick = Int where 0 <= it < 5
const paths: List<Text> = ["main", "/a/main", "/b/main", "/a/index", "/b/index"]

test "no trial loses a stage or an amount" (runs: List<List<List<(Pick, u8)>>>) {
  all = runs.map(moments => {
    trial_with(
      100,
      moments.map(moment => moment.map(((pick, used)) => (paths[pick][..], Int(used)))),
    )
  })

  for at, short in shortened(all) {
    expect short.peaks.values() == all[at].peaks.values()
    expect short.snapshots.map(each => each.values())
      == all[at].snapshots.map(each => each.values())
  }
}
