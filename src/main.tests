// These tests run the real main on a simulated machine, to try its options and exit codes. Saving
// is in output.tests, and whole logs are in logs.tests.
import server/scenarios { CommandResult, read_file, run_command, write_file }
import ./samples { plan_text, turns }

// The machine starts with the one cup's plan in cup.txt.
pub fn with_tool(scene: fn()) {
  scenarios.run(main, autostart: false, files: [("cup.txt", plan_text("one_cup"))], scene)
}

test "a plan in a file or on standard input gives the log" with scenarios {
  with_tool(() => {
    result = run_command("cup.txt")
    expect result.exit_code == 0 and result.stderr == ""
    expect result.stdout.contains("3.303   3.703    4.503  cup")
    expect result.stdout.contains("Cycle: from 0.503 s on, everything repeats every 4 s.")
    expect run_command("-", input: plan_text("one_cup")) == result
  })
}

test "--show and --search set how far it goes" with scenarios {
  with_tool(() => {
    log = run_command("cup.txt --show 1s --search 1.5s").stdout
    expect log.contains("Nothing tips in the first 1 s.")
    expect log.contains("No cycle: the whole state doesn't recur in the first 1.5 s.")
    expect run_command("cup.txt {each("--show", "--search")} 0s").exit_code == 2
  })
}

test "--show and --search are rounded down to a millisecond" with scenarios {
  with_tool(() => {
    log = run_command("cup.txt --show 1.9ms --search 2.9ms").stdout
    expect log.contains("Nothing tips in the first 0.001 s.")
    expect log.contains("doesn't recur in the first 0.002 s.")
  })
}

test "--from is a time, which may be 0 and is rounded down to a millisecond" with scenarios {
  with_tool(() => {
    expect run_command("cup.txt a.svg --from {each("0s", "0.9ms")}") == run_command("cup.txt b.svg")
    expect read_file("a.svg") == read_file("b.svg")
    result = run_command("cup.txt --from {each("soon", "-1s")}")
    expect result.exit_code == 2 and result.stdout == "" and result.stderr.contains("--from")
  })
}

test "--rhythm adds its table to the log" with scenarios {
  with_tool(() => {
    added = run_command("--rhythm cup.txt").stdout.strip_prefix(run_command("cup.txt").stdout)
    expect added is some(table) and table.starts_with("\nRhythm in each cycle")
  })
}

test "each failure has its message and exit code" with scenarios {
  with_tool(() => {
    expect run_command("-", input: "\nspout tap at 0 100")
      == CommandResult { exit_code: 1, stderr: "buckets: line 2: `drips` is missing\n" }
    expect run_command("-", input: "")
      == CommandResult { exit_code: 1, stderr: "buckets: there's no spout\n" }
    write_file("binary", [u8(0xff)])
    expect run_command("binary")
      == CommandResult { exit_code: 1, stderr: "buckets: the plan isn't UTF-8 text\n" }
    expect run_command("x")
      == CommandResult { exit_code: 2, stderr: "buckets: \"x\": no such file or folder\n" }
  })
}

test "buckets that touch, or a width that's too fine, are mistakes in the plan" with scenarios {
  with_tool(() => {
    touching = plan_text("one_cup") + "bucket pail at 20 40 holds 9 pours left\n"
    expect run_command("-", input: touching)
      == CommandResult { exit_code: 1, stderr: "buckets: line 3: pail touches cup\n" }

    too_fine = plan_text("one_cup").replace("right", "right width 12.25")
    expect run_command("-", input: too_fine) == CommandResult {
      exit_code: 1,
      stderr: "buckets: line 2: `width` takes cm to one decimal place, from 1 mm to 10 km\n",
    }
  })
}

test "a wrong `opens` is a mistake in the plan, with its line" with scenarios {
  with_tool(() => {
    expect run_command("-", input: turns(each("opens 25h", "opens 0.0005s"))) == CommandResult {
      exit_code: 1,
      stderr: "buckets: line 3: `opens` takes a time such as 3s, in whole milliseconds from 0s to 24h\n",
    }

    expect run_command("-", input: turns("", crane: "opens 3s")) == CommandResult {
      exit_code: 1,
      stderr: "buckets: line 5: expected one of at, holds, pours, width, tip, return, but found opens\n",
    }
  })
}

test "a comment that hides a line break is a mistake in the plan, with its line" with scenarios {
  (tap, cup) =
    ("spout tap at 0 100 drips 2/s # the north tap", "bucket cup at 0 70 holds 10 pours right")
  (plan, line) =
    each(("{tap}\r{cup}\r", 1), ("# My plan\r\n{tap}\r\n# The cup\u{2028}{cup}\r\n", 3))
  with_tool(() => {
    expect run_command("-", input: plan) == CommandResult {
      exit_code: 1,
      stderr: "buckets: line {line}: there's a control character\n",
    }
  })
}
