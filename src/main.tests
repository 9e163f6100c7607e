// These tests run the real main on a simulated machine. The scripts in test/ use real processes.
import exec { FakeExec, FakeStreams, Script, Scripts }
import json
import sim
import system { FakeDisk, FakeEnv, FakeLog, FakeStdout }
import unix
import server/scenarios { CommandResult, read_file, run_command, write_file }
import ./fake_kernel { FakeKernel, FakeServer }
import ./fake_proc { Overlay }
import ./logbook { Logbook }
import ./made_up { sizes, trial_in_bytes, trial_of, trial_with }
import ./trials { Ending, Trial }

fn with_tool(scene: fn()) {
  files: List<(Str, [u8])> = [("town", "12".bytes), ("county", "1234".bytes), ("empty", "".bytes)]
  scenarios.run(main, autostart: false, files: files, scene)
}

fn expect_refusal(command: Str, message: Str) {
  result = run_command(command)
  expect result.exit_code == 2 and result.stdout == "" and result.stderr.contains(message)
}

test "measure -t t.json refuses a mistake before it starts anything" with scenarios {
  with_tool(() => {
    expect_refusal("measure -t t.json -e town -- import town", "needs \{extract}")
    expect_refusal("measure -t t.json -- import \{extract}", "--extract")
    expect_refusal("measure -t t.json -e town -e absent -- import \{extract}", "no such file")
    expect_refusal("measure -t t.json -e . -- import \{extract}", "it's a folder")
    expect_refusal("measure -t t.json -e town -e empty -- import \{extract}", "is empty")
    expect_refusal(
      "measure -t t.json -e town --ceiling 0 -- import \{extract}",
      "a size above zero",
    )
    expect_refusal("measure -t t.json --watch 99999999 -e town -- true \{extract}", "no process")
    expect_refusal("measure -t t.json -e town --interval 0s -- import \{extract}", "at least 1ms")
  })
}

fn save_trials(all: [Trial], servers: List<Text> = []) {
  book = Logbook { importer: ["import", "\{extract}"], servers, trials: all }
  write_file("t.json", json.encode(book))
}

fn forecast_with(options: Str) -> CommandResult { run_command("forecast -t t.json {options}") }

test "measure refuses a file that has another importer's trials" with scenarios {
  with_tool(() => {
    save_trials([trial_with(100, [[("ways", 100)]])])
    expect_refusal("measure -t t.json -e town -- true \{extract}", "another importer")
  })
}

test "a whole report" with scenarios {
  with_tool(() => {
    stopped = trial_with(1600, [[("nodes", 1500)]], :hit_ceiling)
    save_trials(
      [stopped] + sizes.map(n => trial_with(n, [[("nodes", n)], [("ways", 2 * n), ("db", 300)]]))
    )
    report = """
      Importer: import \{extract}

      Extract       Size  Peak
      100.pbf    100 MiB  500 MiB
      200.pbf    200 MiB  700 MiB
      400.pbf    400 MiB  1.07 GiB
      800.pbf    800 MiB  1.86 GiB
      1600.pbf  1.56 GiB  at least 1.46 GiB (stopped at the ceiling)

      Stage  Growth    Peak on the full input
      ways   linear    152 GiB to 168 GiB
      nodes  linear    76.0 GiB to 84.0 GiB
      db     constant  300 MiB to 315 MiB

      Full input:      80.0 GiB, 102.4 times the largest finished trial, which was held back
      Predicted peak:  152 GiB to 168 GiB
      Dominant stage:  ways
      Seen together:   db + ways
      Memory:          64.0 GiB

      The whole map will NOT fit.

      """
    expect forecast_with("--full-size 80G --memory 64G")
      == CommandResult { exit_code: 1, stdout: report }
  })
}

test "a stage that runs throughout is added to each of the others, but they aren't added up"
    with scenarios {
  with_tool(() => {
    save_trials(sizes.map(n => trial_with(n, [
      [("nodes", n), ("db", 300)],
      [("ways", 2 * n), ("db", 300)],
    ])))

    report = """
      Importer: import \{extract}

      Extract     Size  Peak
      100.pbf  100 MiB  500 MiB
      200.pbf  200 MiB  700 MiB
      400.pbf  400 MiB  1.07 GiB
      800.pbf  800 MiB  1.86 GiB

      Stage  Growth    Peak on the full input
      ways   linear    15.2 GiB to 16.8 GiB
      nodes  linear    7.60 GiB to 8.40 GiB
      db     constant  300 MiB to 315 MiB

      Full input:      8.00 GiB, 10.2 times the largest finished trial, which was held back
      Predicted peak:  15.5 GiB to 17.1 GiB
      Dominant stage:  ways
      Seen together:   db + ways
      Memory:          18.0 GiB

      The whole map will fit.

      """
    expect forecast_with("--full-size 8G --memory 18G")
      == CommandResult { exit_code: 0, stdout: report }
  })
}

test "files of one name go by their paths, and one whose folder changes by its name"
    with scenarios {
  with_tool(() => {
    save_trials(sizes.map(n => trial_with(n, [
      [("/maps/nodes/main.py", 8000)],
      [("/maps/ways/main.py", n * n / 100)],
      [("/build/{n}/tile", 60)],
    ])))

    report = """
      Importer: import \{extract}

      Extract     Size  Peak
      100.pbf  100 MiB  7.81 GiB
      200.pbf  200 MiB  7.81 GiB
      400.pbf  400 MiB  7.81 GiB
      800.pbf  800 MiB  7.81 GiB

      Stage                Growth     Peak on the full input
      /maps/ways/main.py   quadratic  623 GiB to 688 GiB
      /maps/nodes/main.py  constant   7.81 GiB to 8.20 GiB
      tile                 constant   60.0 MiB to 63.0 MiB

      Full input:      8.00 GiB, 10.2 times the largest finished trial, which was held back
      Predicted peak:  623 GiB to 688 GiB
      Dominant stage:  /maps/ways/main.py
      Memory:          512 GiB

      The whole map will NOT fit.

      """
    expect forecast_with("--full-size 8G --memory 512G")
      == CommandResult { exit_code: 1, stdout: report }
  })
}

fn expect_ending(options: Str, exit_code: u8, text: Str) {
  result = forecast_with(options)
  expect result.exit_code == exit_code and result.stdout.contains(text)
}

test "a report names the servers, and their trials can't be added to without them" with scenarios {
  with_tool(() => {
    save_trials([trial_of(100, 100)], ["postgres", "redis"])
    expect_ending("--full-size 80G", 4, "import \{extract}\nWatching: postgres, redis\n\nExtract")
    expect_refusal("measure -t t.json -e town -- import \{extract}", "watched other servers")
  })
}

test "each verdict has its words and its exit code" with scenarios {
  with_tool(() => {
    save_trials(sizes.map(n => trial_with(n, [[("nodes", n)], [("ways", n + 1)]])))
    expect_ending("--full-size 80G --memory 128G", 0, "The whole map will fit.")
    expect_ending("--full-size 80G --memory 80G", 3, "Too close to call.")
    expect_ending("--full-size 80G --memory 80G", 3, "ways, though it could be nodes")

    // The simulated machine has 16 GiB, and half of it is in use.
    expect_ending("--full-size 4G", 0, "16.0 GiB, of which 8.00 GiB is free now")
    expect_ending("--full-size 12G", 3, "Too close to call.")
    expect_ending("--full-size 20G", 1, "will NOT fit")
  })
}

test "the map isn't said to fit in little more than a stopped trial reached" with scenarios {
  with_tool(() => {
    save_trials(sizes.map(n => trial_of(n, 7000)) + [trial_of(1600, 7400, :hit_ceiling)])
    expect_ending("--full-size 80G --memory 8G", 3, "Too close to call.")
  })
}

test "a flat stage may go on growing as it did in a trial that missed its peak" with scenarios {
  with_tool(() => {
    missed = trial_with(1600, [[("cache", 7400)]], :missed_peak)
    save_trials(sizes.map(n => trial_with(n, [[("cache", 7000)]])) + [missed])
    report = """
      Importer: import \{extract}

      Extract       Size  Peak
      100.pbf    100 MiB  6.84 GiB
      200.pbf    200 MiB  6.84 GiB
      400.pbf    400 MiB  6.84 GiB
      800.pbf    800 MiB  6.84 GiB
      1600.pbf  1.56 GiB  at least 7.23 GiB (sampling may have missed the peak; try a shorter --interval)

      Stage  Growth    Peak on the full input
      cache  constant  7.23 GiB to 27.2 GiB

      Full input:      80.0 GiB, 102.4 times the largest finished trial, which was held back
      Predicted peak:  7.23 GiB to 27.2 GiB
      Dominant stage:  cache
      Memory:          8.00 GiB

      Too close to call. A trial on a larger extract may narrow the range.

      """
    expect forecast_with("--full-size 80G --memory 8G")
      == CommandResult { exit_code: 3, stdout: report }
  })
}

test "stages that overlapped only in a stopped trial are added at the top of the range"
    with scenarios {
  with_tool(() => {
    stopped = trial_with(1600, [[("nodes", 900), ("ways", 900)]], :hit_ceiling)
    save_trials(sizes.map(n => trial_with(n, [[("nodes", n)], [("ways", n + 10)]])) + [stopped])
    report = """
      Importer: import \{extract}

      Extract       Size  Peak
      100.pbf    100 MiB  110 MiB
      200.pbf    200 MiB  210 MiB
      400.pbf    400 MiB  410 MiB
      800.pbf    800 MiB  810 MiB
      1600.pbf  1.56 GiB  at least 1.76 GiB (stopped at the ceiling)

      Stage  Growth  Peak on the full input
      ways   linear  76.0 GiB to 84.0 GiB
      nodes  linear  76.0 GiB to 84.0 GiB

      Full input:      80.0 GiB, 102.4 times the largest finished trial, which was held back
      Predicted peak:  76.0 GiB to 168 GiB
      Dominant stage:  ways, though it could be nodes
      Seen together:   nodes + ways
      Memory:          128 GiB

      Too close to call. A trial on a larger extract may narrow the range.

      """
    expect forecast_with("--full-size 80G --memory 128G")
      == CommandResult { exit_code: 3, stdout: report }
  })
}

fn bent_peak(size: Int) -> Int { 100 + size + size * size / 5000 }

test "the map isn't said to fit below where a bend in the trials leads" with scenarios {
  with_tool(() => {
    save_trials(sizes.map(n => trial_with(n, [[("ways", bent_peak(n))]])))
    expect_ending("--full-size 80G --memory 512G", 3, "ways   linear  73.4 GiB to 1.43 TiB\n")
    expect_ending("--full-size 80G --memory 2T", 0, "Predicted peak:  73.4 GiB to 1.43 TiB\n")

    save_trials(sizes.map(n => trial_with(n, [[("ways", bent_peak(n)), ("db", 300)]])))
    ending = """
      Stage  Growth    Peak on the full input
      ways   linear    8.35 GiB to 22.3 GiB
      db     constant  300 MiB to 315 MiB

      Full input:      8.00 GiB, 10.2 times the largest finished trial, which was held back
      Predicted peak:  8.64 GiB to 22.6 GiB
      Dominant stage:  ways
      Seen together:   db + ways
      Memory:          22.0 GiB

      Too close to call.
      """
    expect_ending("--full-size 8G --memory 22G", 3, ending)
  })
}

test "neither a line nor n log n is taken for the start of a square" with scenarios {
  with_tool(() => {
    save_trials(sizes.map(n => trial_of(n, 100 + n)))
    expect_ending("--full-size 80G --memory 128G", 0, "linear  76.1 GiB to 84.1 GiB\n")

    sorting = [(100, 233_959_072), (200, 372_751_445), (400, 660_027_090), (800, 1_253_960_180)]
    save_trials(sorting.map(((n, peak)) => trial_in_bytes(n << 20, peak)))
    expect_ending("--full-size 80G --memory 256G", 0, "n log n  128 GiB to 145 GiB\n")
  })
}

test "a refusal says why, and gives neither a range nor a verdict" with scenarios {
  with_tool(() => {
    three = [trial_of(100, 100), trial_of(200, 200), trial_of(400, 400)]
    (last, reason) = each(
      (trial_of(800, 700, :hit_ceiling), "trials finished at 3 distinct sizes, and 4 are needed"),
      (
        trial_of(800, 400),
        "import: the closest curve (constant) gave 233 MiB for 800.pbf, which took 400 MiB",
      ),
    )
    save_trials(three + [last])
    expect_ending("--full-size 80G", 4, reason)
    printed = forecast_with("--full-size 80G").stdout
    expect not printed.contains("Predicted") and not printed.contains("fit")
  })
}

test "there's no forecast if a stopped trial took more than every curve gives" with scenarios {
  with_tool(() => {
    stopped = trial_with(1600, [[("ways", 9000)]], :hit_ceiling)
    save_trials(sizes.map(n => trial_with(n, [[("ways", n)]])) + [stopped])
    report = """
      Importer: import \{extract}

      Extract       Size  Peak
      100.pbf    100 MiB  100 MiB
      200.pbf    200 MiB  200 MiB
      400.pbf    400 MiB  400 MiB
      800.pbf    800 MiB  800 MiB
      1600.pbf  1.56 GiB  at least 8.79 GiB (stopped at the ceiling)

      No forecast: no curve predicts every stage.
        ways: the closest curve (linear) gave 1.56 GiB for 1600.pbf, which took at least 8.79 GiB.
      All that's known is that a trial no larger than the full input took 8.79 GiB.

      """
    expect forecast_with("--full-size 80G --memory 128G")
      == CommandResult { exit_code: 4, stdout: report }
  })
}

test "a size that's less than a quarter above the last isn't a fourth" with scenarios {
  with_tool(() => {
    save_trials([100, 200, 400, 499].map(n => trial_with(n, [[("ways", n)]])))
    report = """
      Importer: import \{extract}

      Extract     Size  Peak
      100.pbf  100 MiB  100 MiB
      200.pbf  200 MiB  200 MiB
      400.pbf  400 MiB  400 MiB
      499.pbf  499 MiB  499 MiB

      No forecast: trials finished at 3 distinct sizes, and 4 are needed.
      Each has to be at least a quarter larger than the one before.
      All that's known is that a trial no larger than the full input took 499 MiB.

      """
    expect forecast_with("--full-size 80G --memory 128G")
      == CommandResult { exit_code: 4, stdout: report }
  })
}

fn noisy_flat(last: Int = 1010) -> List<Trial> {
  peaks = [1000, 1010, 1020, last]
  List.filled_by(4, at => trial_with(sizes[at], [[("ways", peaks[at])]]))
}

test "a flat stage whose peaks vary gets room to grow" with scenarios {
  with_tool(() => {
    save_trials(noisy_flat())
    report = """
      Importer: import \{extract}

      Extract     Size  Peak
      100.pbf  100 MiB  1000 MiB
      200.pbf  200 MiB  1010 MiB
      400.pbf  400 MiB  1020 MiB
      800.pbf  800 MiB  1010 MiB

      Stage  Growth    Peak on the full input
      ways   constant  1020 MiB to 3.26 GiB

      Full input:      80.0 GiB, 102.4 times the largest finished trial, which was held back
      Predicted peak:  1020 MiB to 3.26 GiB
      Dominant stage:  ways
      Memory:          2.00 GiB

      Too close to call. A trial on a larger extract may narrow the range.

      """
    expect forecast_with("--full-size 80G --memory 2G")
      == CommandResult { exit_code: 3, stdout: report }
    expect_ending("--full-size 80T --memory 4T", 0, "ways   constant  1020 MiB to 2.29 TiB\n")
    expect_ending("--full-size 800M --memory 2G", 0, "ways   constant  1020 MiB to 1.04 GiB\n")
    expect_ending(
      "--full-size 80G --memory 2G --cap ways=1500M",
      0,
      "ways   capped  1020 MiB to 1.46 GiB\n",
    )

    // A lower bound isn't one of its peaks.
    save_trials(noisy_flat() + [trial_with(1600, [[("ways", 500)]], :hit_ceiling)])
    expect_ending("--full-size 80G --memory 2G", 3, "ways   constant  1020 MiB to 3.26 GiB\n")

    // A higher top stays.
    save_trials(noisy_flat(last: 1020))
    expect_ending("--full-size 80G --memory 2G", 3, "ways   constant  1020 MiB to 9.00 GiB\n")
  })
}

test "a full size that's smaller than every extract is refused" with scenarios {
  with_tool(() => {
    line = sizes.map(n => trial_of(n, 100 + n))
    save_trials(line)
    expect_refusal("forecast -t t.json --full-size 80 --memory 128G", "smaller than every extract")
    expect_refusal("forecast -t t.json --full-size {(100 << 20) - 1}", "smaller than every extract")
    expect_ending("--full-size 100M --memory 1G", 0, "Predicted peak:  200 MiB to 210 MiB\n")

    // An extract counts however its trial ended.
    bound = trial_of(50, 120, each(:hit_ceiling, :missed_peak))
    save_trials(line + [bound])
    expect_ending("--full-size 50M --memory 1G", 0, "The whole map will fit.")
    save_trials([bound])
    expect_refusal("forecast -t t.json --full-size 49M", "smaller than every extract")

    save_trials([])
    expect_ending("--full-size 80", 4, "trials finished at 0 distinct sizes")
  })
}

// A loader that grows in a line, and runs beside a stage that has these peaks.
fn loads_beside(stage: Str, peaks: [Int]) -> List<Trial> {
  List.filled_by(4, at => trial_with(sizes[at], [[("load", 100 + sizes[at]), (stage, peaks[at])]]))
}

test "a database that's still growing is forecast up to its cap" with scenarios {
  with_tool(() => {
    save_trials(loads_beside("postgres", [300, 500, 900, 1700]), ["postgres"])
    report = """
      Importer: import \{extract}
      Watching: postgres

      Extract     Size  Peak
      100.pbf  100 MiB  500 MiB
      200.pbf  200 MiB  800 MiB
      400.pbf  400 MiB  1.37 GiB
      800.pbf  800 MiB  2.54 GiB

      Stage     Growth  Peak on the full input
      load      linear  76.1 GiB to 84.1 GiB
      postgres  capped  1.66 GiB to 4.00 GiB

      Full input:      80.0 GiB, 102.4 times the largest finished trial, which was held back
      Predicted peak:  77.8 GiB to 88.1 GiB
      Dominant stage:  load
      Seen together:   load + postgres
      Assumed caps:    postgres 4.00 GiB
      Memory:          96.0 GiB

      The whole map will fit.

      """
    expect forecast_with("--full-size 80G --memory 96G --cap postgres=4G")
      == CommandResult { exit_code: 0, stdout: report }
  })
}

test "a database that has leveled off has a forecast only if its cap is near that level"
    with scenarios {
  with_tool(() => {
    save_trials(loads_beside("postgres", [300, 500, 900, 1000]), ["postgres"])
    report = """
      Importer: import \{extract}
      Watching: postgres

      Extract     Size  Peak
      100.pbf  100 MiB  500 MiB
      200.pbf  200 MiB  800 MiB
      400.pbf  400 MiB  1.37 GiB
      800.pbf  800 MiB  1.86 GiB

      Stage     Growth  Peak on the full input
      load      linear  76.1 GiB to 84.1 GiB
      postgres  capped  1000 MiB to 1.00 GiB

      Full input:      80.0 GiB, 102.4 times the largest finished trial, which was held back
      Predicted peak:  77.1 GiB to 85.1 GiB
      Dominant stage:  load
      Seen together:   load + postgres
      Assumed caps:    postgres 1.00 GiB
      Memory:          80.0 GiB

      Too close to call. A trial on a larger extract may narrow the range.

      """
    expect forecast_with("--full-size 80G --memory 80G --cap postgres=1G")
      == CommandResult { exit_code: 3, stdout: report }

    refusal = """
      Importer: import \{extract}
      Watching: postgres

      Extract     Size  Peak
      100.pbf  100 MiB  500 MiB
      200.pbf  200 MiB  800 MiB
      400.pbf  400 MiB  1.37 GiB
      800.pbf  800 MiB  1.86 GiB

      No forecast: no curve predicts every stage.
        postgres: the closest curve (constant) gave 567 MiB for 800.pbf, which took 1000 MiB.
      All that's known is that a trial no larger than the full input took 1.86 GiB.

      """
    expect forecast_with("--full-size 80G --memory 96G --cap postgres=2G")
      == CommandResult { exit_code: 4, stdout: refusal }
    expect_ending("--full-size 80G --cap postgres=1200M", 4, "(linear) gave 1.17 GiB for 800.pbf")
  })
}

test "every cap is listed, even one that changes nothing" with scenarios {
  with_tool(() => {
    save_trials(loads_beside("cache", [300, 300, 300, 300]))
    report = """
      Importer: import \{extract}

      Extract     Size  Peak
      100.pbf  100 MiB  500 MiB
      200.pbf  200 MiB  600 MiB
      400.pbf  400 MiB  800 MiB
      800.pbf  800 MiB  1.17 GiB

      Stage  Growth  Peak on the full input
      load   linear  76.1 GiB to 84.1 GiB
      cache  capped  300 MiB

      Full input:      80.0 GiB, 102.4 times the largest finished trial, which was held back
      Predicted peak:  76.4 GiB to 84.4 GiB
      Dominant stage:  load
      Seen together:   cache + load
      Assumed caps:    cache 300 MiB, load 100 GiB
      Memory:          64.0 GiB

      The whole map will NOT fit.

      """
    expect forecast_with("--full-size 80G --memory 64G --cap load=100G --cap cache=300M")
      == CommandResult { exit_code: 1, stdout: report }
  })
}

test "a cap is refused if it names no stage, comes twice or is below a trial" with scenarios {
  with_tool(() => {
    growing = loads_beside("postgres", [300, 500, 900, 1700])
    save_trials(growing, ["postgres"])
    command = "forecast -t t.json --full-size {each("80G", "100M")} --memory 96G --cap"
    expect_refusal("{command} postgresql=4G", "no stage")
    expect_refusal("{command} postgres=4G --cap load=1T --cap postgres=4G", "capped twice")
    expect_refusal("{command} postgres={(1700 << 20) - 1}", "already took more")
    for cap in ["postgres", "postgres=", "postgres=0"] {
      expect_refusal("{command} {cap}", "such as postgres=4G")
    }

    // It doesn't matter how the trial ended, or whether there would be a forecast.
    last = trial_with(1600, [[("load", 1000), ("postgres", 2500)]], each(Ending.all))
    for all in [growing + [last], [growing[0], last]] {
      save_trials(all, ["postgres"])
      expect_refusal(
        "{command} postgres=2G",
        "already took more than its cap: 2.44 GiB for 1600.pbf",
      )
    }
  })
}

test "a stage is capped under its name in the report" with scenarios {
  with_tool(() => {
    save_trials(sizes.map(n => trial_with(n, [[("/bin/a=b", n), ("/a/main", 1), ("/b/main", 1)]])))
    listed = "Assumed caps:    /a/main 1.00 MiB, a=b 1.00 GiB\n"
    expect_ending("--full-size 80G --cap a=b=1G --cap /a/main=1M", 0, listed)
    expect_refusal(
      "forecast -t t.json --full-size 80G --cap {each("main", "/bin/a=b")}=1G",
      "no stage",
    )
  })
}

const six_sizes: List<Int> = [100, 200, 400, 800, 2048, 4096]

fn six_trials(stage: Str, peaks: [Int]) -> List<Trial> {
  List.filled_by(6, at => trial_with(six_sizes[at], [[(stage, peaks[at])]]))
}

fn filling_buffers() -> List<Trial> { six_trials("postgres", [300, 500, 800, 800, 800, 800]) }

test "trials that are set aside are listed and counted, and stay in the file" with scenarios {
  with_tool(() => {
    save_trials(filling_buffers(), ["postgres"])
    saved = read_file("t.json")
    report = """
      Importer: import \{extract}
      Watching: postgres

      Extract       Size  Peak
      100.pbf    100 MiB  300 MiB
      200.pbf    200 MiB  500 MiB
      400.pbf    400 MiB  800 MiB
      800.pbf    800 MiB  800 MiB
      2048.pbf  2.00 GiB  800 MiB
      4096.pbf  4.00 GiB  800 MiB
      Set aside: 2 trials smaller than 400 MiB

      Stage     Growth    Peak on the full input
      postgres  constant  800 MiB to 840 MiB

      Full input:      80.0 GiB, 20.0 times the largest finished trial, which was held back
      Predicted peak:  800 MiB to 840 MiB
      Dominant stage:  postgres
      Memory:          8.00 GiB

      The whole map will fit.

      """
    expect forecast_with("--full-size 80G --memory 8G --from-size 400M")
      == CommandResult { exit_code: 0, stdout: report }

    refusal = """
      Importer: import \{extract}
      Watching: postgres

      Extract       Size  Peak
      100.pbf    100 MiB  300 MiB
      200.pbf    200 MiB  500 MiB
      400.pbf    400 MiB  800 MiB
      800.pbf    800 MiB  800 MiB
      2048.pbf  2.00 GiB  800 MiB
      4096.pbf  4.00 GiB  800 MiB
      Set aside: 3 trials smaller than 401 MiB

      No forecast: trials finished at 3 distinct sizes, and 4 are needed.
      Each has to be at least a quarter larger than the one before.
      All that's known is that a trial no larger than the full input took 800 MiB.

      """
    expect forecast_with("--full-size 80G --memory 8G --from-size 401M")
      == CommandResult { exit_code: 4, stdout: refusal }
    expect read_file("t.json") == saved
  })
}

test "a noisy level has a forecast once the rise to it is set aside" with scenarios {
  with_tool(() => {
    save_trials(six_trials("postgres", [70, 90, 116, 118, 119, 116]), ["postgres"])
    options = "--full-size 80G --memory 1G --cap postgres=500M"
    expect_ending(options, 4, "no curve predicts every stage")
    expect_ending("{options} --from-size 400M", 0, "postgres  constant  119 MiB to 182 MiB\n")

    runs = [(100, 70), (200, 90), (400, 116), (800, 118), (1600, 119), (3200, 116)]
    save_trials(runs.map(((size, peak)) => trial_with(size, [[("postgres", peak)]])), ["postgres"])
    expect_ending("--full-size 80G --memory 1G --from-size 400M", 0, "119 MiB to 203 MiB\n")
  })
}

test "a single trial can be set aside" with scenarios {
  with_tool(() => {
    save_trials(six_trials("ways", [200, 200, 400, 800, 2048, 4096]))
    report = """
      Importer: import \{extract}

      Extract       Size  Peak
      100.pbf    100 MiB  200 MiB
      200.pbf    200 MiB  200 MiB
      400.pbf    400 MiB  400 MiB
      800.pbf    800 MiB  800 MiB
      2048.pbf  2.00 GiB  2.00 GiB
      4096.pbf  4.00 GiB  4.00 GiB
      Set aside: 1 trial smaller than 150 MiB

      Stage  Growth  Peak on the full input
      ways   linear  76.0 GiB to 84.0 GiB

      Full input:      80.0 GiB, 20.0 times the largest finished trial, which was held back
      Predicted peak:  76.0 GiB to 84.0 GiB
      Dominant stage:  ways
      Memory:          64.0 GiB

      The whole map will NOT fit.

      """
    expect forecast_with("--full-size 80G --memory 64G --from-size 150M")
      == CommandResult { exit_code: 1, stdout: report }
  })
}

test "a size that sets nothing aside leaves the report as it is" with scenarios {
  with_tool(() => {
    save_trials(six_trials("ways", six_sizes))
    report = """
      Importer: import \{extract}

      Extract       Size  Peak
      100.pbf    100 MiB  100 MiB
      200.pbf    200 MiB  200 MiB
      400.pbf    400 MiB  400 MiB
      800.pbf    800 MiB  800 MiB
      2048.pbf  2.00 GiB  2.00 GiB
      4096.pbf  4.00 GiB  4.00 GiB

      Stage  Growth  Peak on the full input
      ways   linear  76.0 GiB to 84.0 GiB

      Full input:      80.0 GiB, 20.0 times the largest finished trial, which was held back
      Predicted peak:  76.0 GiB to 84.0 GiB
      Dominant stage:  ways
      Memory:          128 GiB

      The whole map will fit.

      """
    expect forecast_with("--full-size 80G --memory 128G {each("", "--from-size 100M")}")
      == CommandResult { exit_code: 0, stdout: report }
  })
}

test "one stage can be capped while another's rise is set aside" with scenarios {
  with_tool(() => {
    save_trials(
      six_sizes.map(n => trial_with(n, [
        [("load", if n < 400 { n } else { 500 }), ("postgres", n)],
      ])),
      ["postgres"],
    )
    report = """
      Importer: import \{extract}
      Watching: postgres

      Extract       Size  Peak
      100.pbf    100 MiB  200 MiB
      200.pbf    200 MiB  400 MiB
      400.pbf    400 MiB  900 MiB
      800.pbf    800 MiB  1.27 GiB
      2048.pbf  2.00 GiB  2.49 GiB
      4096.pbf  4.00 GiB  4.49 GiB
      Set aside: 2 trials smaller than 400 MiB

      Stage     Growth    Peak on the full input
      postgres  capped    4.00 GiB to 8.00 GiB
      load      constant  500 MiB to 525 MiB

      Full input:      80.0 GiB, 20.0 times the largest finished trial, which was held back
      Predicted peak:  4.49 GiB to 8.51 GiB
      Dominant stage:  postgres
      Seen together:   load + postgres
      Assumed caps:    postgres 8.00 GiB
      Memory:          6.00 GiB

      Too close to call. A trial on a larger extract may narrow the range.

      """
    expect forecast_with("--full-size 80G --memory 6G --cap postgres=8G --from-size 400M")
      == CommandResult { exit_code: 3, stdout: report }
  })
}

test "a cap can't contradict a trial that's set aside, and can name its stage" with scenarios {
  with_tool(() => {
    small = trial_with(50, [[("postgres", 900)], [("setup", 20)]], each(Ending.all))
    save_trials(filling_buffers() + [small])
    options = "--full-size 80G --memory 8G --from-size 400M --cap setup=1G --cap"
    expect_refusal("forecast -t t.json {options} postgres=899M", "900 MiB for 50.pbf")

    // If the trial is a lower bound, setup may go on growing up to its cap.
    peak = if small.is_exact() { "900 MiB" } else { "900 MiB to 1.00 GiB" }
    expect_ending("{options} postgres=900M", 0, "Predicted peak:  {peak}\n")
    expect_ending("{options} postgres=900M", 0, "Set aside: 3 trials smaller than 400 MiB\n")
  })
}

test "--from-size is refused if it's above the full size, or else leaves no trial" with scenarios {
  with_tool(() => {
    save_trials(filling_buffers(), ["postgres"])
    command = "forecast -t t.json --memory 8G --full-size"
    expect_refusal("{command} 80G --from-size 5G", "leaves no trial")
    expect_refusal("{command} 80G --from-size {(4 << 30) + 1}", "leaves no trial")
    expect_ending(
      "--full-size 80G --from-size 4G",
      4,
      "Set aside: 5 trials smaller than 4.00 GiB\n",
    )
    expect_refusal("{command} 300M --from-size 400M", "above --full-size")
    expect_refusal("{command} 80 --from-size 5G", "above --full-size")
    expect_ending("--full-size 400M --from-size 400M", 0, "The whole map will fit.")
    expect_refusal("{command} 80G --from-size 0", "a size above zero")

    // A lower bound is a trial too.
    save_trials(filling_buffers() + [trial_of(5120, 700, :hit_ceiling)])
    expect_ending("--full-size 80G --from-size 5G", 4, "no larger than the full input took 800 MiB")

    save_trials([])
    expect_refusal("{command} 300M --from-size 400M", "above --full-size")
    expect forecast_with("--full-size 80G --from-size 5G") == forecast_with("--full-size 80G")
  })
}

test "a name can't write to the terminal" with scenarios {
  with_tool(() => {
    save_trials(sizes.map(n => Trial {
      ..trial_with(n, [[("a\u{1b}[2J", n)]]),
      extract: "b\u{1b}",
    }))

    expect not forecast_with("--full-size 1G").stdout.contains("\u{1b}")
  })
}

test "forecast refuses a file that isn't there or makes no sense" with scenarios {
  with_tool(() => {
    expect_refusal("forecast -t t.json --full-size 1G", "no such file")
    trial = `{"extract":"a","size":1,"ending":"finished","peaks":{"a":1},"snapshots":[{"a":2}]}`
    write_file("t.json", `{"importer":[],"trials":[` + trial + "]}")
    expect_refusal("forecast -t t.json --full-size 1G", "above its peak")
  })
}

// `started` counts the importer's runs, and `saved` has the endings of the trials in the file.
data Measured { exit_code: u8, started: Int, saved: List<Ending>, book: Logbook, log: Text }

const one_second = Script { steps: [:sleep(1s)] }

// Measures three extracts. The kernel kills for memory at each of `kills`, counted from now. The
// server is watched if there is one.
fn measure_with(
  importer: Script,
  kills: List<Duration>?,
  ceiling: Str? = "1G",
  signals: [(Duration, unix.SignalKind)] = [],
  server: FakeServer? = none,
) -> Measured {
  sim.set_max_delay(0ms)  // So that each run begins just as the last one ends.
  limit = if ceiling is some(size) { "--ceiling {size}" } else { "" }
  watch = if server is none { "" } else { "--watch 50 --watch 50" }
  command = "measure -t t.json -e a -e b -e c {limit} {watch} -- import \{extract}"
  kernel = FakeKernel {
    kills: kills.map(times => times.map(time => Clock.now() + time)),
    first_seen: Clock.now() + 900ms,
    server: server else FakeServer {},
  }

  with Fs, Disk, FileInfo, FileControl = FakeDisk.new(),
      Exec, Scripts = FakeExec.new(),
      Net = FakeStreams.new(),
      Process = unix.FakeProcess.new(),
      Machine = unix.FakeMachine.new(),
      Signals = sockets.FakeSignals.new(),
      Env = FakeEnv { arguments: command.words().map(word => copy word) },
      Stdout, Console = FakeStdout {},
      Log = FakeLog.new() {
    kernel.boot()
    for extract in ["a", "b", "c"] { io.save("./{extract}", "map") }
    for (time, signal) in signals { Signals.after(time, signal) }
    Exec.register("import", importer)
    exit_code = with Fs = Overlay { live: kernel } { main() }
    book = logbook.read("t.json")
    saved = book.trials.map(trial => trial.ending)
    Measured { exit_code, started: Exec.calls.size, saved, book, log: Log.lines.join("\n") }
  }
}

test "a run isn't saved if the kernel killed a stage for memory, though the importer succeeded" {
  measured = measure_with(one_second, [1500ms])
  expect measured.saved == [:finished] and measured.started == 2
  expect measured.exit_code == 1 and measured.log.contains("lack of memory")
}

// Each of the three runs takes a second, and would have this ending. The first to be under way at
// one of the moments `kills`, or when the server ends, is spoiled for `reason`. They're in ms.
fn expect_spoiled(ending: Ending, reason: Str, kills: [Int] = [], server_end: Int? = none) {
  largest_process = (if ending is :missed_peak { 900 } else { 100 }) << 20
  measured = measure_with(
    Script { ..one_second, resource_usage: (0, 0, largest_process) },
    kills.map(time => Duration.from_ms(time)),
    if ending is :hit_ceiling { "50M" } else { "1G" },
    server: server_end.map(time => FakeServer {
      held: 1,
      ends: Clock.now() + Duration.from_ms(time),
    }),
  )

  spared = [1000, 2000, 3000].count(end => {
    not kills.any(time => 0 < time <= end) and not (server_end is some(time) and time <= end)
  })

  saved = if ending is :hit_ceiling { 1 } else { spared }
  spoiled = if ending is :hit_ceiling or spared == 3 { 0 } else { 1 }
  expect measured.saved == List.filled(saved, ending) and measured.started == saved + spoiled
  expect measured.exit_code == spoiled and measured.log.count(reason) == spoiled
}

// Those up to 0 come before the first run.
type Milliseconds = Int where -1000 <= it <= 4000

test "just the runs before a kill for memory are saved, or one that's stopped at the ceiling" (
  kills: List<Milliseconds>,
  ending: Ending,
) {
  expect_spoiled(ending, "lack of memory", kills: kills.map(time => Int(time)))
}

type DuringRuns = Int where 0 < it <= 4000

test "just the runs before a server's end are saved, or one that's stopped at the ceiling" (
  end: DuringRuns,
  ending: Ending,
) {
  expect_spoiled(ending, "50 (db) has ended", server_end: end)
}

test "an importer that fails gives no trial, and no further extract is tried" {
  measured = measure_with(Script { ..one_second, code: 3 }, [])
  expect measured.saved == [] and measured.started == 1
  expect measured.exit_code == 1 and measured.log.contains("failed with exit code 3")
}

test "an importer that fails after a kill for memory is said to have run out" {
  measured = measure_with(Script { ..one_second, code: 137 }, [500ms])
  expect measured.exit_code == 1 and measured.log.contains("lack of memory")
}

test "nothing is run on a kernel that doesn't count its kills" {
  measured = measure_with(one_second, none)
  expect measured.exit_code == 1 and measured.started == 0 and measured.log.contains("doesn't say")
}

test "each Ctrl-Z is answered and spoils nothing, and Ctrl-C still stops the run" {
  signals: List<(Duration, unix.SignalKind)> = [
    (300ms, :tstp),
    (600ms, :tstp),
    (1500ms, :tstp),
    (2300ms, :tstp),
    (2600ms, :int),
  ]
  measured = measure_with(one_second, [], signals: signals)
  expect measured.saved == [:finished, :finished] and measured.log.ends_with("interrupted")
  expect measured.log.count("a trial can't be paused") == 4
}

test "a watched server is saved with the importer, and never waited for" {
  start = Clock.now()
  measured = measure_with(one_second, [], server: FakeServer {})
  expect measured.saved == [:finished, :finished, :finished] and Clock.now() - start < 3100ms
  expect measured.book.servers == ["db"] and not measured.log.contains("waiting for db")
  expect not measured.log.contains("undercounted") and not measured.log.contains("busy")
  for trial in measured.book.trials {
    expect trial.peak() == 400 << 20 and trial.peak_of("db") == 300 << 20
  }
}

test "a server counts towards the ceiling, and may still be busy after it" {
  stopped = measure_with(one_second, [], "400M", server: FakeServer {})
  expect stopped.saved == [:hit_ceiling] and stopped.log.count("may still be busy") == 1
  expect not measure_with(one_second, [], "50M").log.contains("busy")
}

// The simulated machine has 8 GiB free, and the importer takes 100 MiB.
test "the default ceiling rises by what the server holds" {
  measured = measure_with(one_second, [], none, server: FakeServer { held: 7500 })
  expect measured.saved == [:finished, :finished, :finished]
}

test "there's one warning about a server that hides its shares, and it's still measured" {
  measured =
    measure_with(one_second, [], each(some("1G"), none), server: FakeServer { hides: true })
  expect measured.log.count("may be undercounted") == 1
  expect measured.book.trials.map(trial => trial.peak() >> 20) == [400, 400, 400]
}

test "an importer that fails after its server has ended is given that reason, or else a kill's" {
  (kills, reason) = each((0, "has ended"), (1, "lack of memory"))
  server = FakeServer { ends: Clock.now() + 500ms }
  measured =
    measure_with(Script { ..one_second, code: 3 }, List.filled(kills, 500ms), server: server)
  expect measured.exit_code == 1 and measured.saved == [] and measured.log.contains(reason)
}
