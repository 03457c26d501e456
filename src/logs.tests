// Runs the command on a plan, and compares all that it prints with a file in the folder logs/.
import server/scenarios { CommandResult, read_file, run_command }
import ./main { with_tool }
import ./samples { courtyard, plan_text, turns }

const log_files: [(Str, Str)] = embed "logs/"

fn printing(log_name: Str) -> CommandResult {
  (_, log) =
    log_files.first_where(((path, _)) => path == "{log_name}.txt") else panic("no log {log_name}")
  CommandResult { exit_code: 0, stdout: log }
}

fn expect_log(arguments: Str, plan: Str, log_name: Str) {
  with_tool(() => {
    expect run_command(arguments, input: plan) == printing(log_name)
  })
}

// The basics.

test "long names are whole in the log too" with scenarios {
  expect_log("- long_names.svg", plan_text("long_names"), "long_names")
}

test "a large spill that's nearly all caught is in the log" with scenarios {
  expect_log("- spill.svg", plan_text("large_spill"), "large_spill")
}

test "a plan that's pasted from an editor is read, and # ends even a title" with scenarios {
  plan = "\u{feff}# Pasted from an editor\r\ntitle\tNo.   #2 fountain\r\n\r\n"
    + "bucket cup pours left holds 2 at 0 50\r\nspout\ttap drips 3/7s at 0 100"
  expect_log("-", plan, "pasted")
}

test "a drip along a rim misses, and one just inside it is caught" with scenarios {
  expect_log("-", plan_text("along_the_rim"), "along_the_rim")
}

test "a bucket that's back just in time tips twice as often as one that's 1 ms late"
    with scenarios {
  expect_log("- --rhythm", plan_text("back_in_time"), "back_in_time")
}

test "of two drops that reach a cup at once, the later to drip falls on" with scenarios {
  expect_log("-", plan_text("two_at_once"), "two_at_once")
}

// A later start, and the rhythm.

test "an hour in, one period is shown" with scenarios {
  plan = "title One cup\n" + plan_text("one_cup")
  expect_log("- cup.svg --from 3603.5s", plan, "an_hour_in")
}

test "a sculpture that settles down has tips and gaps that don't recur" with scenarios {
  expect_log("- --from 3s --show 5s --rhythm", plan_text("settling_down"), "settling_down")
}

test "the search and the rhythm go to the end of what's shown" with scenarios {
  plan = plan_text("three_drifting")
  expect_log("- --from 10.892s --show 7.217s --search 1s --rhythm", plan, "three_drifting")
}

test "a life-size sculpture is shown from just before its trough tips" with scenarios {
  expect_log("- courtyard.svg --from 35m --show 1m", courtyard, "courtyard_trough")
}

// Skipped waits.

test "a slow cup's wait is skipped" with scenarios {
  expect_log("- slow.svg --skip-waits", plan_text("slow_cup"), "slow_cup")
}

test "a wait of just 1 s isn't skipped" with scenarios {
  expect_log(
    "- --from 27.303s --show 2s --skip-waits",
    plan_text("slow_cup"),
    "slow_cup_short_wait",
  )
}

test "two hours of a life-size sculpture play in six minutes" with scenarios {
  expect_log("- courtyard.svg --show 2h --skip-waits --rhythm", courtyard, "courtyard_two_hours")
}

// Spouts that open late.

test "two like cups take turns if one tap opens later" with scenarios {
  expect_log("- turns.svg --rhythm", turns("opens 3s"), "turns")
}

test "`opens 0s` changes neither the log nor the picture" with scenarios {
  with_tool(() => {
    expect run_command("- a.svg", input: turns("opens 0s")) == printing("turns_together")
    expect run_command("- b.svg", input: turns("")) == printing("turns_together")
    expect read_file("a.svg") == read_file("b.svg")
  })
}

test "a late tap has given nothing until its first drop has formed" with scenarios {
  expect_log("- --show 3.499s", turns("opens 3s"), "turns_before_first_drop")
}

test "a late tap keeps to a rate that isn't whole milliseconds" with scenarios {
  expect_log("-", plan_text("two_taps"), "two_taps")
}

test "there's no cycle while a tap is still shut, and its bucket has no rhythm" with scenarios {
  expect_log("- --show 9s --search 1m --rhythm", plan_text("still_shut"), "still_shut")
}

test "the options count from 0 when a tap opens later" with scenarios {
  plan = courtyard.replace("173/min", "173/min opens 2.5min")
  expect_log(
    "- courtyard.svg --from 2m --show 10m --search 2h --skip-waits --rhythm",
    plan,
    "courtyard_late_tap",
  )
}

// Warnings of a jam.

test "a bucket that swings up around its nozzle gets a warning" with scenarios {
  expect_log("- jam.svg", plan_text("jam"), "jam")
}

test "a room that's touched just at its edge gets a warning, though nothing tips" with scenarios {
  expect_log("-", plan_text("on_the_edge"), "on_the_edge")
}

test "the warnings come after all else, by bucket, and nozzles first" with scenarios {
  expect_log("- --show 30s --skip-waits --rhythm", plan_text("crowded"), "crowded")
}

test "a cup just over a trough gets a warning" with scenarios {
  expect_log("- hidden.svg", plan_text("over_a_trough"), "over_a_trough")
}
