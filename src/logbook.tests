import server/scenarios {
  check_all_or_nothing, check_concurrent, run_command, write_file, read_file,
}

fn trial_of(extract: Str) -> Trial {
  peaks: trials.Snapshot = Map.of_pairs([("nodes", 70)])
  Trial { extract, size: 100, ending: :finished, peaks, snapshots: [peaks] }
}

// `IMPORTER EXTRACT SERVER...` adds a trial. With no arguments, it lists them.
fn tool() -> u8 {
  {
    if Env.args() is [importer, extract, ..] {
      servers = Env.args()[2..].map(server => "{server}")
      add("trials.json", ["{importer}"], servers, [trial_of(extract)])
    } else {
      Console.print(read("trials.json").trials.map(trial => trial.extract).join(" "))
    }
  } catch e {
    return io.report(2, "{e}")
  }

  0
}

fn with_one_trial(scene: fn()) {
  scenarios.run(tool, autostart: false, () => {
    expect run_command("osm town").exit_code == 0
    scene()
  })
}

test "trials are added in order, and another importer's are refused" with scenarios {
  with_one_trial(() => {
    expect run_command("osm county").exit_code == 0
    expect run_command("imposm state").stderr.contains("another importer")
    expect run_command("").stdout == "town county\n"
  })
}

test "trials that watched other servers are refused" with scenarios {
  scenarios.run(tool, autostart: false, () => {
    (first, second) = (each("", " db", " db redis"), each("", " db", " db redis"))
    expect run_command("osm town{first}").exit_code == 0
    expect run_command("osm county{second}").stderr.contains("watched other") == (first != second)
    expect run_command("").stdout == if first == second { "town county\n" } else { "town\n" }
  })
}

test "a file from before there were servers has none" {
  expect decode(`{"importer":["osm"],"trials":[]}`).servers == []
}

test "two runs at once act as if one came after the other" with scenarios {
  with_one_trial(
    () => check_concurrent("osm county", each("osm state", "imposm state", "osm state db", ""))
  )
}

test "no trial is lost in a crash, a power cut or a disk failure" with scenarios {
  with_one_trial(() => check_all_or_nothing("osm county", reads: [""]))
}

test "a damaged file is refused and left as it is" with scenarios {
  with_one_trial(() => {
    saved = read_file("trials.json") else panic("it was just saved")
    damaged = each(saved[..20], saved.replace("100", "0"), saved.replace("snapshots", "other"))
    write_file("trials.json", damaged)
    expect run_command("osm county").stderr.contains("damaged")
    expect read_file("trials.json") == damaged
  })
}
