// These tests run the real main on a simulated machine.
import server/scenarios { CommandResult, run_command, start_command }

fn with_tool(scene: fn()) { scenarios.run(main, autostart: false, scene) }

fn refused(message: Str) -> CommandResult {
  CommandResult { exit_code: 2, stderr: "tape: {message}\n" }
}

test "keys come from the command line, or else from standard input" with scenarios {
  printed = CommandResult {
    stdout: "1  12.50  +  # taxi home\n2   3.00  -\n3   9.50  T  total of 2 items\n",
  }

  with_tool(() => {
    expect run_command("run 12.50+ '#taxi home' 3 - T") == printed
    expect run_command("run", input: "12.50+ #taxi home\n3-\nT") == printed
    expect run_command("run") == CommandResult {}
  })
}

test "a mistake or an overflow prints no tape" with scenarios {
  with_tool(() => {
    expect run_command("run 1+ 2") == refused(`"2" needs + or - after it`)
    expect run_command("run", input: "1+\nQ") == refused(`line 2: there's no key called "Q"`)
    expect run_command("run", input: [0xff]) == refused("the keys aren't UTF-8 text")
    expect run_command("run 999999999999+ 1+") == refused(
      "tape line 2 (1.00 +): overflow: the sum needs more than 12 digits before the point"
    )
  })
}

test "lost output isn't a success" with scenarios {
  with_tool(() => {
    process = start_command("run 1+")
    process.close_output()
    expect process.wait_for_exit(1m) == 3
  })
}
