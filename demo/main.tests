import server/scenarios { CommandResult, run_command }

test "bad arguments get the usage line, and nothing else" with scenarios {
  arguments = each("0", "x", "1 2")
  usage = "usage: demo [CELLS], where CELLS is at least 1, and each takes 8 bytes\n"
  scenarios.run(main, autostart: false, () => {
    expect run_command(arguments) == CommandResult { exit_code: 2, stderr: usage }
  })
}
