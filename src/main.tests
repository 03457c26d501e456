// These tests run the real main on a simulated machine.
import file_details
import server/scenarios {
  CommandResult, check_all_or_nothing, main_host, read_file, read_file_bytes, run_command,
  start_command, write_file,
}
import ./samples { courtyard, plan_text }

fn with_tool(scene: fn()) {
  scenarios.run(main, autostart: false, files: [("cup.txt", plan_text("one_cup"))], scene)
}

test "a plan in a file or on standard input gives the log" with scenarios {
  with_tool(() => {
    result = run_command("cup.txt")
    expect result.exit_code == 0 and result.stderr == ""
    expect result.stdout.contains("3.303   3.703    4.503  cup")
    expect result.stdout.contains("Cycle: from 0.503 s on, everything repeats every 4 s.")
    expect run_command("-", input: plan_text("one_cup")) == result
  })
}

test "--show and --search set how far it goes" with scenarios {
  with_tool(() => {
    log = run_command("cup.txt --show 1s --search 1.5s").stdout
    expect log.contains("Nothing tips in the first 1 s.")
    expect log.contains("No cycle: the whole state doesn't recur in the first 1.5 s.")
    expect run_command("cup.txt {each("--show", "--search")} 0s").exit_code == 2
  })
}

test "--show and --search are rounded down to a millisecond" with scenarios {
  with_tool(() => {
    log = run_command("cup.txt --show 1.9ms --search 2.9ms").stdout
    expect log.contains("Nothing tips in the first 0.001 s.")
    expect log.contains("doesn't recur in the first 0.002 s.")
  })
}

test "--from is a time, which may be 0 and is rounded down to a millisecond" with scenarios {
  with_tool(() => {
    expect run_command("cup.txt a.svg --from {each("0s", "0.9ms")}") == run_command("cup.txt b.svg")
    expect read_file("a.svg") == read_file("b.svg")
    result = run_command("cup.txt --from {each("soon", "-1s")}")
    expect result.exit_code == 2 and result.stdout == "" and result.stderr.contains("--from")
  })
}

test "--rhythm adds its table to the log" with scenarios {
  with_tool(() => {
    added = run_command("--rhythm cup.txt").stdout.strip_prefix(run_command("cup.txt").stdout)
    expect added is some(table) and table.starts_with("\nRhythm in each cycle")
  })
}

test "each failure has its message and exit code" with scenarios {
  with_tool(() => {
    expect run_command("-", input: "\nspout tap at 0 100")
      == CommandResult { exit_code: 1, stderr: "buckets: line 2: `drips` is missing\n" }
    expect run_command("-", input: "")
      == CommandResult { exit_code: 1, stderr: "buckets: there's no spout\n" }
    write_file("binary", [u8(0xff)])
    expect run_command("binary")
      == CommandResult { exit_code: 1, stderr: "buckets: the plan isn't UTF-8 text\n" }
    expect run_command("x")
      == CommandResult { exit_code: 2, stderr: "buckets: \"x\": no such file or folder\n" }
  })
}

test "the picture is saved, but never over the plan" with scenarios {
  with_tool(() => {
    expect run_command("cup.txt cup.svg") == run_command("cup.txt")
    expect read_file("cup.svg") is some(svg)
      and svg.starts_with("<svg")
      and svg.ends_with("</svg>\n")
    expect run_command("cup.txt ./cup.txt") == refusal("./cup.txt")
    expect read_file("cup.txt") == plan_text("one_cup")
    expect run_command("cup.txt missing/cup.svg").exit_code == 3
  })
}

test "the picture isn't saved over a plan that came by standard input" with scenarios {
  with_tool(() => {
    expect run_command("- cup.txt", input: plan_text("one_cup")) == refusal("cup.txt")
    expect read_file("cup.txt") == plan_text("one_cup")
  })
}

fn refusal(name: Str) -> CommandResult {
  CommandResult {
    exit_code: 3,
    stderr: "buckets: \"{name}\": it isn't a picture, so it wasn't replaced\n",
  }
}

const second_draft =
  "title Second draft\nspout tap at 0 100 drips 2/s\nbucket cup at 0 60 holds 4 pours left\n"

test "the picture isn't saved over another plan" with scenarios {
  with_tool(() => {
    write_file("b.txt", second_draft)
    expect run_command("cup.txt b.txt") == refusal("b.txt")
    expect read_file("b.txt") == second_draft
  })
}

const openings: List<Text> = [
  "",
  "<svg",
  "<sv",
  "<SVG",
  " <svg",
  "\u{feff}<svg",
  "<?xml version=\"1.0\"?>\n<svg",
  plan_text("one_cup"),
]

test "only an empty file or a picture is replaced, whatever its name" (rest: List<u8>)
    with scenarios {
  (opening, name) = (each(openings), each("b.txt", "draft.svg"))
  before = concat([opening, rest])
  with_tool(() => {
    write_file(name, before)
    result = run_command("cup.txt {name}")
    if before.is_empty() or before.starts_with("<svg") {
      expect result == run_command("cup.txt new.svg") and result.exit_code == 0
      expect read_file(name) == read_file("new.svg")
    } else {
      expect result == refusal(name) and read_file_bytes(name) == before
    }
  })
}

test "a file that can't be read is left alone, though it could be written" with scenarios {
  before = each("", "<svg/>", second_draft)
  with_tool(() => {
    write_file("locked", before)
    main_host().edit_disk(disk => {
      with Fs, Disk, FileInfo, FileControl = edit disk { file_details.chmod("locked", 0x80) }
    })

    expect run_command("cup.txt locked") == refusal("locked")
    expect read_file("locked") == before
  })
}

test "a mistake in the plan is reported before a file is refused" with scenarios {
  with_tool(() => {
    expect run_command("- cup.txt", input: "spout tap at 0 100\n")
      == CommandResult { exit_code: 1, stderr: "buckets: line 1: `drips` is missing\n" }
  })
}

test "one draft's picture replaces another's" with scenarios {
  with_tool(() => {
    write_file("b.txt", second_draft)
    expect run_command("b.txt draft.svg") == run_command("b.txt")
    expect read_file("draft.svg") is some(svg) and svg.contains("Second draft")
    expect run_command("cup.txt draft.svg") == run_command("cup.txt")
    expect read_file("draft.svg") is some(svg) and svg.contains("Tipping buckets")
  })
}

const long_names_log = """
  Courtyard shishi-odoshi for the walled garden, third draft with the copper trough

  What lies below, and the time to fall there:
  spout north_wall_bamboo_pipe            upper_left_bamboo_cup (0.235 s), then the basin (0.452 s)
  spout south_wall_lion_head              great_copper_trough_by_the_gate (0.268 s), then the basin (0.452 s)
  lip of upper_left_bamboo_cup            lower_left_bamboo_cup (0.222 s), then the basin (0.370 s)
  lip of lower_left_bamboo_cup            the basin (0.275 s)
  lip of great_copper_trough_by_the_gate  the basin (0.335 s)

  Tips in the first 6.057 s, timed in seconds:
   tips  spills  is back  bucket                           drops
  1.735   2.135    2.935  upper_left_bamboo_cup                3  in the cycle
  4.235   4.635    5.435  upper_left_bamboo_cup                3  in the cycle
  4.268   4.668    5.468  great_copper_trough_by_the_gate      4  in the cycle
  4.857   5.257    6.057  lower_left_bamboo_cup                6  in the cycle
  Drops so far: 18 dripped = 1 in buckets + 2 in the air + 15 in the basin.

  Cycle: from 1.057 s on, everything repeats every 5 s.
  Each cycle takes 15 drops to the basin.

  Totals in each cycle:
  bucket                           tips  drops missed
  upper_left_bamboo_cup               2             4
  lower_left_bamboo_cup               1             0
  great_copper_trough_by_the_gate     1             1

  """

test "long names are whole in the log too" with scenarios {
  with_tool(() => {
    expect run_command("- long_names.svg", input: plan_text("long_names"))
      == CommandResult { exit_code: 0, stdout: long_names_log }
  })
}

test "whatever fails, the picture is saved whole or not at all" with scenarios {
  with_tool(() => check_all_or_nothing("cup.txt cup.svg"))
}

test "a reader that goes away ends the tool with 141" with scenarios {
  with_tool(() => {
    process = start_command("cup.txt")
    process.close_output()
    expect process.wait_for_exit(1m) == 141
  })
}

fn expect_log(arguments: Str, plan: Str, log: Str) {
  with_tool(() => {
    expect run_command(arguments, input: plan) == CommandResult { exit_code: 0, stdout: log }
  })
}

test "an hour in, one period is shown" with scenarios {
  plan = """
    title One cup
    spout tap at 0 100 drips 1/s
    bucket cup at 0 50 holds 3 pours right
    """
  expect_log("- cup.svg --from 3603.5s", plan, """
    One cup

    What lies below, and the time to fall there:
    spout tap   cup (0.303 s), then the basin (0.452 s)
    lip of cup  the basin (0.303 s)

    Tips from 1 h 3.5 s to 1 h 7.5 s, timed in seconds:
        tips    spills   is back  bucket  drops
    3607.303  3607.703  3608.503  cup         3  in the cycle
    Drops so far: 3607 dripped = 3 in buckets + 0 in the air + 3604 in the basin.

    Cycle: from 0.503 s on, everything repeats every 4 s.
    Each cycle takes 4 drops to the basin.

    Totals in each cycle:
    bucket  tips  drops missed
    cup        1             1

    """)
}

test "a sculpture that settles down has tips and gaps that don't recur" with scenarios {
  plan = """
    title Settling down
    spout tap at 0 100 drips 1/s
    spout side at 15 100 drips 2/s
    bucket cup at 0 70 holds 5 pours right
    bucket pail at 14 40 holds 6 pours right
    bucket tray at 10 10 holds 1 pours left width 6
    bucket spare at -40 20 holds 5 pours left
    """
  expect_log("- --from 3s --show 5s --rhythm", plan, """
    Settling down

    What lies below, and the time to fall there:
    spout tap     cup (0.226 s), then the basin (0.452 s)
    spout side    pail (0.335 s), then the basin (0.452 s)
    lip of cup    pail (0.202 s), then tray (0.331 s), then the basin (0.365 s)
    lip of pail   the basin (0.268 s)
    lip of tray   the basin (0.132 s)
    lip of spare  the basin (0.175 s)

    Tips from 3 s to 8 s, timed in seconds:
     tips  spills  is back  bucket  drops
    3.335   3.735    4.535  pail        6
    5.226   5.626    6.426  cup         5
    5.828   6.228    7.028  pail        6
    5.957   6.357    7.157  tray        1
    Drops so far: 24 dripped = 3 in buckets + 2 in the air + 19 in the basin.

    Cycle: from 7.157 s on, everything repeats every 6 s.
    To see all of it, use --show 10.157s.
    Each cycle takes 18 drops to the basin.

    Totals in each cycle:
    bucket  tips  drops missed
    cup        1             1
    pail       2             5
    tray       0             0
    spare      0             0

    Rhythm in each cycle, timed in seconds:
    bucket  first tip  shortest gap  mean gap  longest gap
    cup         5.226         6.000     6.000        6.000
    pail        3.335         1.993     3.000        4.007
    tray        5.957             -         -            -
    spare           -             -         -            -

    """)
}

test "the search and the rhythm go to the end of what's shown" with scenarios {
  plan = """
    title Drift
    spout quick at -14 90 drips 151.37/min
    spout slow at 14 90 drips 97.1/min
    bucket left at -14 68 holds 7 pours right width 18
    bucket right at 14 68 holds 5 pours left width 18
    bucket middle at 0 42 holds 23 pours right width 26
    """
  expect_log("- --from 10.892s --show 7.217s --search 1s --rhythm", plan, """
    Drift

    What lies below, and the time to fall there:
    spout quick    left (0.189 s), then the basin (0.429 s)
    spout slow     right (0.189 s), then the basin (0.429 s)
    lip of left    middle (0.175 s), then the basin (0.360 s)
    lip of right   middle (0.175 s), then the basin (0.360 s)
    lip of middle  the basin (0.270 s)

    Tips from 10.892 s to 18.109 s, timed in seconds:
      tips  spills  is back  bucket  drops
    14.402  14.802   15.602  right       5
    14.856  15.256   16.056  left        7
    15.431  15.831   16.631  middle     23
    18.109  18.509   19.309  right       5
    Drops so far: 74 dripped = 10 in buckets + 0 in the air + 64 in the basin.

    No cycle: the whole state doesn't recur in the first 18.109 s.

    Totals from 10.892 s to 18.109 s:
    bucket  tips  drops missed
    left       1             6
    right      2             2
    middle     1             1

    Rhythm in the first 18.109 s, timed in seconds:
    bucket  first tip  shortest gap  mean gap  longest gap
    left        2.964         3.964     3.964        3.964
    right       3.279         3.707     3.708        3.708
    middle      7.562         7.869     7.869        7.869

    """)
}

test "a life-size sculpture is shown from just before its trough tips" with scenarios {
  expect_log("- courtyard.svg --from 35m --show 1m", courtyard, """
    Courtyard shishi-odoshi

    What lies below, and the time to fall there:
    spout tap                   cup (0.212 s), then great_copper_trough (0.441 s), then the basin (0.554 s)
    spout side                  ladle (0.212 s), then the basin (0.554 s)
    lip of cup                  pail (0.229 s), then great_copper_trough (0.370 s), then the basin (0.499 s)
    lip of ladle                pail (0.229 s), then the basin (0.499 s)
    lip of pail                 great_copper_trough (0.242 s), then the basin (0.413 s)
    lip of great_copper_trough  the basin (0.268 s)

    Tips from 35 min to 36 min, timed in seconds:
        tips    spills   is back  bucket               drops
    2102.538  2102.938  2103.738  cup                   1000
    2103.167  2103.867  2105.267  pail                  3000
    2103.308  2104.308  2106.308  great_copper_trough  10000
    Drops so far: 15516 dripped = 848 in buckets + 2 in the air + 14666 in the basin.

    No cycle: the whole state doesn't recur in the first 24 h.

    Totals from 35 min to 36 min:
    bucket               tips  drops missed
    cup                     1             5
    ladle                   0             0
    pail                    1           600
    great_copper_trough     1          3445

    """)
}

test "a slow cup's wait is skipped" with scenarios {
  expect_log("- slow.svg --skip-waits", plan_text("slow_cup"), """
    Slow cup

    What lies below, and the time to fall there:
    spout tap   cup (0.303 s), then the basin (0.452 s)
    lip of cup  the basin (0.303 s)

    Tips in the first 31.503 s, timed in seconds:
      tips  spills  is back  bucket  drops
    30.303  30.703   31.503  cup        30  in the cycle
    Drops so far: 31 dripped = 0 in buckets + 0 in the air + 31 in the basin.

    Cycle: from 0.503 s on, everything repeats every 31 s.
    Each cycle takes 31 drops to the basin.

    Totals in each cycle:
    bucket  tips  drops missed
    cup        1             1

    With 1 wait skipped, this plays in 6.703 s.

    """)
}

test "a wait of just 1 s isn't skipped" with scenarios {
  expect_log("- --from 27.303s --show 2s --skip-waits", plan_text("slow_cup"), """
    Slow cup

    What lies below, and the time to fall there:
    spout tap   cup (0.303 s), then the basin (0.452 s)
    lip of cup  the basin (0.303 s)

    Nothing tips from 27.303 s to 29.303 s.
    Drops so far: 29 dripped = 29 in buckets + 0 in the air + 0 in the basin.

    Cycle: from 0.503 s on, everything repeats every 31 s.
    To see all of it, use --show 31s.
    Each cycle takes 31 drops to the basin.

    Totals in each cycle:
    bucket  tips  drops missed
    cup        1             1

    With 0 waits skipped, this plays in 2 s.

    """)
}

test "two hours of a life-size sculpture play in six minutes" with scenarios {
  expect_log("- courtyard.svg --show 2h --skip-waits --rhythm", courtyard, """
    Courtyard shishi-odoshi

    What lies below, and the time to fall there:
    spout tap                   cup (0.212 s), then great_copper_trough (0.441 s), then the basin (0.554 s)
    spout side                  ladle (0.212 s), then the basin (0.554 s)
    lip of cup                  pail (0.229 s), then great_copper_trough (0.370 s), then the basin (0.499 s)
    lip of ladle                pail (0.229 s), then the basin (0.499 s)
    lip of pail                 great_copper_trough (0.242 s), then the basin (0.413 s)
    lip of great_copper_trough  the basin (0.268 s)

    Tips in the first 2 h, timed in seconds:
        tips    spills   is back  bucket               drops
     232.771   233.171   233.971  cup                   1000
     277.669   278.069   278.869  ladle                  800
     466.492   466.892   467.692  cup                   1000
     556.166   556.566   557.366  ladle                  800
     556.795   557.495   558.895  pail                  3000
     700.212   700.612   701.412  cup                   1000
     834.663   835.063   835.863  ladle                  800
     933.933   934.333   935.133  cup                   1000
    1113.160  1113.560  1114.360  ladle                  800
    1113.789  1114.489  1115.889  pail                  3000
    1167.654  1168.054  1168.854  cup                   1000
    1391.658  1392.058  1392.858  ladle                  800
    1401.375  1401.775  1402.575  cup                   1000
    1635.096  1635.496  1636.296  cup                   1000
    1635.725  1636.425  1637.825  pail                  3000
    1670.155  1670.555  1671.355  ladle                  800
    1868.817  1869.217  1870.017  cup                   1000
    1948.652  1949.052  1949.852  ladle                  800
    2102.538  2102.938  2103.738  cup                   1000
    2103.167  2103.867  2105.267  pail                  3000
    2103.308  2104.308  2106.308  great_copper_trough  10000
    2227.149  2227.549  2228.349  ladle                  800
    2336.259  2336.659  2337.459  cup                   1000
    2505.646  2506.046  2506.846  ladle                  800
    2569.980  2570.380  2571.180  cup                   1000
    2570.609  2571.309  2572.709  pail                  3000
    2784.143  2784.543  2785.343  ladle                  800
    2803.701  2804.101  2804.901  cup                   1000
    3037.422  3037.822  3038.622  cup                   1000
    3062.640  3063.040  3063.840  ladle                  800
    3063.269  3063.969  3065.369  pail                  3000
    3271.143  3271.543  3272.343  cup                   1000
    3341.137  3341.537  3342.337  ladle                  800
    3504.864  3505.264  3506.064  cup                   1000
    3619.634  3620.034  3620.834  ladle                  800
    3620.263  3620.963  3622.363  pail                  3000
    3738.585  3738.985  3739.785  cup                   1000
    3898.132  3898.532  3899.332  ladle                  800
    3972.306  3972.706  3973.506  cup                   1000
    4176.629  4177.029  4177.829  ladle                  800
    4177.258  4177.958  4179.358  pail                  3000
    4178.200  4179.200  4181.200  great_copper_trough  10000
    4206.026  4206.426  4207.226  cup                   1000
    4439.747  4440.147  4440.947  cup                   1000
    4455.126  4455.526  4456.326  ladle                  800
    4673.468  4673.868  4674.668  cup                   1000
    4674.097  4674.797  4676.197  pail                  3000
    4733.623  4734.023  4734.823  ladle                  800
    4907.189  4907.589  4908.389  cup                   1000
    5012.120  5012.520  5013.320  ladle                  800
    5140.910  5141.310  5142.110  cup                   1000
    5141.539  5142.239  5143.639  pail                  3000
    5290.617  5291.017  5291.817  ladle                  800
    5374.631  5375.031  5375.831  cup                   1000
    5569.114  5569.514  5570.314  ladle                  800
    5608.352  5608.752  5609.552  cup                   1000
    5608.981  5609.681  5611.081  pail                  3000
    5609.923  5610.923  5612.923  great_copper_trough  10000
    5842.073  5842.473  5843.273  cup                   1000
    5847.611  5848.011  5848.811  ladle                  800
    6075.794  6076.194  6076.994  cup                   1000
    6126.108  6126.508  6127.308  ladle                  800
    6126.737  6127.437  6128.837  pail                  3000
    6309.515  6309.915  6310.715  cup                   1000
    6404.606  6405.006  6405.806  ladle                  800
    6543.236  6543.636  6544.436  cup                   1000
    6683.103  6683.503  6684.303  ladle                  800
    6683.732  6684.432  6685.832  pail                  3000
    6776.957  6777.357  6778.157  cup                   1000
    6961.600  6962.000  6962.800  ladle                  800
    7010.678  7011.078  7011.878  cup                   1000
    Drops so far: 51720 dripped = 10323 in buckets + 2 in the air + 41395 in the basin.

    No cycle: the whole state doesn't recur in the first 24 h.

    Totals in the first 2 h:
    bucket               tips  drops missed
    cup                    30           150
    ladle                  25            75
    pail                   13          8200
    great_copper_trough     3          7120

    Rhythm in the first 24 h, timed in seconds:
    bucket               first tip  shortest gap  mean gap  longest gap
    cup                    232.771       233.720   233.721      233.721
    ladle                  277.669       278.497   278.497      278.498
    pail                   556.795       467.441   508.920      556.995
    great_copper_trough   2103.308      1431.723  1702.840     2103.489

    With 55 waits skipped, this plays in 6 min 5.94 s.

    """)
}

// `east` and `crane` go at the ends of those two lines.
fn turns(east: Str, crane: Str = "") -> Text {
  """
    title Taking turns
    spout west at -30 100 drips 2/s
    spout east at 30 100 drips 2/s {east}
    bucket heron at -30 70 holds 10 pours right
    bucket crane at 30 70 holds 10 pours left {crane}
    """
}

test "two like cups take turns if one tap opens later" with scenarios {
  expect_log("- turns.svg --rhythm", turns("opens 3s"), """
    Taking turns

    What lies below, and the time to fall there:
    spout west    heron (0.226 s), then the basin (0.452 s)
    spout east    crane (0.226 s), then the basin (0.452 s)
    lip of heron  the basin (0.365 s)
    lip of crane  the basin (0.365 s)

    Tips in the first 9.452 s, timed in seconds:
     tips  spills  is back  bucket  drops
    5.226   5.626    6.426  heron      10  in the cycle
    8.226   8.626    9.426  crane      10  in the cycle
    Drops so far: 30 dripped = 6 in buckets + 0 in the air + 24 in the basin.

    Cycle: from 3.452 s on, everything repeats every 6 s.
    Each cycle takes 24 drops to the basin.

    Totals in each cycle:
    bucket  tips  drops missed
    heron      1             2
    crane      1             2

    Rhythm in each cycle, timed in seconds:
    bucket  first tip  shortest gap  mean gap  longest gap
    heron       5.226         6.000     6.000        6.000
    crane       8.226         6.000     6.000        6.000

    """)
}

test "`opens 0s` changes neither the log nor the picture" with scenarios {
  with_tool(() => {
    result = run_command("- a.svg", input: turns("opens 0s"))
    expect result == run_command("- b.svg", input: turns(""))
    expect read_file("a.svg") == read_file("b.svg")
    expect result.exit_code == 0 and result.stdout == """
      Taking turns

      What lies below, and the time to fall there:
      spout west    heron (0.226 s), then the basin (0.452 s)
      spout east    crane (0.226 s), then the basin (0.452 s)
      lip of heron  the basin (0.365 s)
      lip of crane  the basin (0.365 s)

      Tips in the first 6.452 s, timed in seconds:
       tips  spills  is back  bucket  drops
      5.226   5.626    6.426  heron      10  in the cycle
      5.226   5.626    6.426  crane      10  in the cycle
      Drops so far: 24 dripped = 0 in buckets + 0 in the air + 24 in the basin.

      Cycle: from 0.452 s on, everything repeats every 6 s.
      Each cycle takes 24 drops to the basin.

      Totals in each cycle:
      bucket  tips  drops missed
      heron      1             2
      crane      1             2

      """
  })
}

test "a late tap has given nothing until its first drop has formed" with scenarios {
  expect_log("- --show 3.499s", turns("opens 3s"), """
    Taking turns

    What lies below, and the time to fall there:
    spout west    heron (0.226 s), then the basin (0.452 s)
    spout east    crane (0.226 s), then the basin (0.452 s)
    lip of heron  the basin (0.365 s)
    lip of crane  the basin (0.365 s)

    Nothing tips in the first 3.499 s.
    Drops so far: 6 dripped = 6 in buckets + 0 in the air + 0 in the basin.

    Cycle: from 3.452 s on, everything repeats every 6 s.
    To see all of it, use --show 9.452s.
    Each cycle takes 24 drops to the basin.

    Totals in each cycle:
    bucket  tips  drops missed
    heron      1             2
    crane      1             2

    """)
}

test "a late tap keeps to a rate that isn't whole milliseconds" with scenarios {
  plan = """
    title Two taps, one cup
    spout slow at -4 100 drips 1/s
    spout quick opens 1250ms at 4 100 drips 7/s
    bucket cup at 0 70 holds 12 pours right
    """
  expect_log("-", plan, """
    Two taps, one cup

    What lies below, and the time to fall there:
    spout slow   cup (0.226 s), then the basin (0.452 s)
    spout quick  cup (0.226 s), then the basin (0.452 s)
    lip of cup   the basin (0.365 s)

    Tips in the first 9.56 s, timed in seconds:
     tips  spills  is back  bucket  drops
    2.905   3.305    4.105  cup        12  in the cycle
    5.476   5.876    6.676  cup        12  in the cycle
    8.191   8.591    9.391  cup        12  in the cycle
    Drops so far: 67 dripped = 1 in buckets + 2 in the air + 64 in the basin.

    Cycle: from 1.56 s on, everything repeats every 8 s.
    Each cycle takes 64 drops to the basin.

    Totals in each cycle:
    bucket  tips  drops missed
    cup        3            28

    """)
}

test "the options count from 0 when a tap opens later" with scenarios {
  plan = courtyard.replace("173/min", "173/min opens 2.5min")
  expect_log("- courtyard.svg --from 2m --show 10m --search 2h --skip-waits --rhythm", plan, """
    Courtyard shishi-odoshi

    What lies below, and the time to fall there:
    spout tap                   cup (0.212 s), then great_copper_trough (0.441 s), then the basin (0.554 s)
    spout side                  ladle (0.212 s), then the basin (0.554 s)
    lip of cup                  pail (0.229 s), then great_copper_trough (0.370 s), then the basin (0.499 s)
    lip of ladle                pail (0.229 s), then the basin (0.499 s)
    lip of pail                 great_copper_trough (0.242 s), then the basin (0.413 s)
    lip of great_copper_trough  the basin (0.268 s)

    Tips from 2 min to 12 min, timed in seconds:
       tips   spills  is back  bucket  drops
    232.771  233.171  233.971  cup      1000
    427.669  428.069  428.869  ladle     800
    466.492  466.892  467.692  cup      1000
    700.212  700.612  701.412  cup      1000
    700.841  701.541  702.941  pail     3000
    706.166  706.566  707.366  ladle     800
    Drops so far: 4739 dripped = 4731 in buckets + 2 in the air + 6 in the basin.

    No cycle: the whole state doesn't recur in the first 2 h.

    Totals from 2 min to 12 min:
    bucket               tips  drops missed
    cup                     3            15
    ladle                   2             6
    pail                    1           800
    great_copper_trough     0             0

    Rhythm in the first 2 h, timed in seconds:
    bucket               first tip  shortest gap  mean gap  longest gap
    cup                    232.771       233.720   233.721      233.721
    ladle                  427.669       278.497   278.497      278.498
    pail                   700.841       467.441   506.395      556.994
    great_copper_trough   1636.667      1424.336  1763.512     2102.688

    With 5 waits skipped, this plays in 31.754 s.

    """)
}

test "a wrong `opens` is a mistake in the plan, with its line" with scenarios {
  with_tool(() => {
    expect run_command("-", input: turns(each("opens 25h", "opens 0.0005s"))) == CommandResult {
      exit_code: 1,
      stderr: "buckets: line 3: `opens` takes a time such as 3s, in whole milliseconds from 0s to 24h\n",
    }

    expect run_command("-", input: turns("", crane: "opens 3s")) == CommandResult {
      exit_code: 1,
      stderr: "buckets: line 5: expected one of at, holds, pours, width, tip, return, but found opens\n",
    }
  })
}

test "a bucket that swings up around its nozzle gets a warning" with scenarios {
  plan = """
    spout s at 0 100 drips 2/s
    bucket b at 0 70 holds 10 pours right width 100
    """
  expect_log("- jam.svg", plan, """
    Tipping buckets

    What lies below, and the time to fall there:
    spout s   b (0.101 s), then the basin (0.452 s)
    lip of b  the basin (0.303 s)

    Tips in the first 6.452 s, timed in seconds:
     tips  spills  is back  bucket  drops
    5.101   5.501    6.301  b          10  in the cycle
    Drops so far: 12 dripped = 0 in buckets + 0 in the air + 12 in the basin.

    Cycle: from 0.452 s on, everything repeats every 6 s.
    Each cycle takes 12 drops to the basin.

    Totals in each cycle:
    bucket  tips  drops missed
    b          1             2

    Warning: b and s may collide in a swing.

    """)
}

test "a room that's touched just at its edge gets a warning, though nothing tips" with scenarios {
  plan = """
    title On the edge
    # The room of cup runs from -10 to 11.2 across, and from 65 to 81 up.
    spout corner at 11.2 81 drips 1/s
    spout higher at 0 81.1 drips 2/s
    spout wider at 11.3 70 drips 1/s
    spout behind at -10.1 70 drips 1/s
    bucket cup at 0 70 holds 4 pours right
    # The first two rooms just touch, lip to lip. The next two are 1 mm apart.
    bucket a at 50 70 holds 4 pours right
    bucket b at 72.4 70 holds 4 pours left
    bucket c at 150 70 holds 4 pours right
    bucket d at 172.5 70 holds 4 pours left
    """
  expect_log("-", plan, """
    On the edge

    What lies below, and the time to fall there:
    spout corner  the basin (0.407 s)
    spout higher  cup (0.112 s), then the basin (0.407 s)
    spout wider   the basin (0.378 s)
    spout behind  the basin (0.378 s)
    lip of cup    the basin (0.365 s)
    lip of a      the basin (0.365 s)
    lip of b      the basin (0.365 s)
    lip of c      the basin (0.365 s)
    lip of d      the basin (0.365 s)

    Tips in the first 3.407 s, timed in seconds:
     tips  spills  is back  bucket  drops
    2.112   2.512    3.312  cup         4  in the cycle
    Drops so far: 15 dripped = 0 in buckets + 0 in the air + 15 in the basin.

    Cycle: from 0.407 s on, everything repeats every 3 s.
    Each cycle takes 15 drops to the basin.

    Totals in each cycle:
    bucket  tips  drops missed
    cup        1             2
    a          0             0
    b          0             0
    c          0             0
    d          0             0

    Warning: cup and corner may collide in a swing.
    Warning: a and b may collide in a swing.

    """)
}

test "the warnings come after all else, by bucket, and nozzles first" with scenarios {
  plan = """
    title Crowded
    bucket pail at -8 58 holds 40 pours right
    spout west at -4 80 drips 1/s
    bucket cup at 0 70 holds 20 pours left
    spout east at 4 78 drips 1/s
    spout low at -17 66 drips 1/2s
    bucket tray at -8 44 holds 100 pours left
    """
  expect_log("- --show 30s --skip-waits --rhythm", plan, """
    Crowded

    What lies below, and the time to fall there:
    spout west   cup (0.101 s), then pail (0.187 s), then tray (0.252 s), then the basin (0.404 s)
    spout east   cup (0.079 s), then the basin (0.399 s)
    spout low    pail (0.079 s), then tray (0.187 s), then the basin (0.367 s)
    lip of pail  the basin (0.329 s)
    lip of cup   pail (0.064 s), then tray (0.181 s), then the basin (0.365 s)
    lip of tray  the basin (0.282 s)

    Tips in the first 30 s, timed in seconds:
      tips  spills  is back  bucket  drops
    10.101  10.501   11.301  cup        20  in the cycle
    21.101  21.501   22.301  cup        20  in the cycle
    21.565  21.965   22.765  pail       40  in the cycle
    Drops so far: 75 dripped = 30 in buckets + 3 in the air + 42 in the basin.

    Cycle: from 0.882 s on, everything repeats every 2 min 56 s.
    To see all of it, use --show 176.882s.
    Each cycle takes 440 drops to the basin.

    Totals in each cycle:
    bucket  tips  drops missed
    pail       8           104
    cup       16            32
    tray       1             4

    Rhythm in each cycle, timed in seconds:
    bucket  first tip  shortest gap  mean gap  longest gap
    pail       21.565        22.000    22.000       22.000
    cup        10.101        11.000    11.000       11.000
    tray      175.682       176.000   176.000      176.000

    With 3 waits skipped, this plays in 13.864 s.

    Warning: pail and low may collide in a swing.
    Warning: pail and cup may collide in a swing.
    Warning: pail and tray may collide in a swing.
    Warning: cup and west may collide in a swing.
    Warning: cup and east may collide in a swing.

    """)
}

test "a comment that hides a line break is a mistake in the plan, with its line" with scenarios {
  (tap, cup) =
    ("spout tap at 0 100 drips 2/s # the north tap", "bucket cup at 0 70 holds 10 pours right")
  (plan, line) =
    each(("{tap}\r{cup}\r", 1), ("# My plan\r\n{tap}\r\n# The cup\u{2028}{cup}\r\n", 3))
  with_tool(() => {
    expect run_command("-", input: plan) == CommandResult {
      exit_code: 1,
      stderr: "buckets: line {line}: there's a control character\n",
    }
  })
}

test "a large spill that's nearly all caught is in the log" with scenarios {
  expect_log("- spill.svg", plan_text("large_spill"), """
    Tipping buckets

    What lies below, and the time to fall there:
    spout tap    cup (0.212 s), then pail (0.388 s), then the basin (0.554 s)
    lip of cup   pail (0.305 s), then the basin (0.499 s)
    lip of pail  the basin (0.360 s)

    Tips in the first 3 min 22.117 s, timed in seconds:
       tips   spills  is back  bucket  drops
    200.212  200.612  201.412  cup      1000  in the cycle
    200.917  201.317  202.117  pail      960  in the cycle
    Drops so far: 1010 dripped = 4 in buckets + 1 in the air + 1005 in the basin.

    Cycle: from 1.117 s on, everything repeats every 3 min 21 s.
    Each cycle takes 1,005 drops to the basin.

    Totals in each cycle:
    bucket  tips  drops missed
    cup        1             5
    pail       1            45

    """)
}

test "a cup just over a trough gets a warning" with scenarios {
  expect_log("- hidden.svg", plan_text("over_a_trough"), """
    Tipping buckets

    What lies below, and the time to fall there:
    spout tap      cup (0.303 s), then trough (0.341 s), then the basin (0.639 s)
    lip of cup     trough (0.064 s), then the basin (0.544 s)
    lip of trough  the basin (0.501 s)

    Tips in the first 53.467 s, timed in seconds:
      tips  spills  is back  bucket  drops
     2.803   3.203    4.003  cup         5  in the cycle
     6.303   6.703    7.503  cup         5  in the cycle
     9.803  10.203   11.003  cup         5  in the cycle
    13.303  13.703   14.503  cup         5  in the cycle
    16.803  17.203   18.003  cup         5  in the cycle
    20.303  20.703   21.503  cup         5  in the cycle
    23.803  24.203   25.003  cup         5  in the cycle
    27.303  27.703   28.503  cup         5  in the cycle
    30.803  31.203   32.003  cup         5  in the cycle
    34.303  34.703   35.503  cup         5  in the cycle
    37.803  38.203   39.003  cup         5  in the cycle
    41.303  41.703   42.503  cup         5  in the cycle
    44.803  45.203   46.003  cup         5  in the cycle
    48.303  48.703   49.503  cup         5  in the cycle
    51.803  52.203   53.003  cup         5  in the cycle
    52.267  52.667   53.467  trough    100  in the cycle
    Drops so far: 106 dripped = 1 in buckets + 0 in the air + 105 in the basin.

    Cycle: from 0.967 s on, everything repeats every 52.5 s.
    Each cycle takes 105 drops to the basin.

    Totals in each cycle:
    bucket  tips  drops missed
    cup       15            30
    trough     1             5

    Warning: cup and trough may collide in a swing.

    """)
}
