// These tests run the real main on a simulated machine. The scripts in test/ use real processes.
import server/scenarios { CommandResult, run_command }

fn with_tool(scene: fn()) {
  files: List<(Str, [u8])> = [("town", "12".bytes), ("county", "1234".bytes), ("empty", "".bytes)]
  scenarios.run(main, autostart: false, files: files, scene)
}

fn expect_refusal(command: Str, message: Str) {
  result = run_command(command)
  expect result.exit_code == 2 and result.stdout == "" and result.stderr.contains(message)
}

test "measure -t t.json refuses a mistake before it starts anything" with scenarios {
  with_tool(() => {
    expect_refusal("measure -t t.json -e town -- import town", "needs \{extract}")
    expect_refusal("measure -t t.json -- import \{extract}", "--extract")
    expect_refusal("measure -t t.json -e town -e absent -- import \{extract}", "no such file")
    expect_refusal("measure -t t.json -e town -e empty -- import \{extract}", "is empty")
    expect_refusal(
      "measure -t t.json -e town --ceiling 0 -- import \{extract}",
      "a size above zero",
    )
    expect_refusal("measure -t t.json -e town --interval 0s -- import \{extract}", "at least 1ms")
  })
}
