// Tries saving the picture and printing the log, by running the command. The scripts in test/ try
// real links, pipes and devices.
import file_details
import server/scenarios {
  CommandResult, check_all_or_nothing, main_host, read_file, read_file_bytes, run_command,
  start_command, write_file,
}
import ./main { with_tool }
import ./samples { plan_text }

const second_draft =
  "title Second draft\nspout tap at 0 100 drips 2/s\nbucket cup at 0 60 holds 4 pours left\n"

const openings: List<Text> = [
  "",
  "<svg",
  "<sv",
  "<SVG",
  " <svg",
  "\u{feff}<svg",
  "<?xml version=\"1.0\"?>\n<svg",
  plan_text("one_cup"),
]

fn refusal(name: Str) -> CommandResult {
  CommandResult {
    exit_code: 3,
    stderr: "buckets: \"{name}\": it isn't a picture, so it wasn't replaced\n",
  }
}

test "the picture is saved, but never over the plan" with scenarios {
  with_tool(() => {
    expect run_command("cup.txt cup.svg") == run_command("cup.txt")
    expect read_file("cup.svg") is some(svg)
      and svg.starts_with("<svg")
      and svg.ends_with("</svg>\n")
    expect run_command("cup.txt ./cup.txt") == refusal("./cup.txt")
    expect read_file("cup.txt") == plan_text("one_cup")
    expect run_command("cup.txt missing/cup.svg").exit_code == 3
  })
}

test "the picture isn't saved over a plan that came by standard input" with scenarios {
  with_tool(() => {
    expect run_command("- cup.txt", input: plan_text("one_cup")) == refusal("cup.txt")
    expect read_file("cup.txt") == plan_text("one_cup")
  })
}

test "the picture isn't saved over another plan" with scenarios {
  with_tool(() => {
    write_file("b.txt", second_draft)
    expect run_command("cup.txt b.txt") == refusal("b.txt")
    expect read_file("b.txt") == second_draft
  })
}

test "one draft's picture replaces another's" with scenarios {
  with_tool(() => {
    write_file("b.txt", second_draft)
    expect run_command("b.txt draft.svg") == run_command("b.txt")
    expect read_file("draft.svg") is some(svg) and svg.contains("Second draft")
    expect run_command("cup.txt draft.svg") == run_command("cup.txt")
    expect read_file("draft.svg") is some(svg) and svg.contains("Tipping buckets")
  })
}

test "only an empty file or a picture is replaced, whatever its name" (rest: List<u8>)
    with scenarios {
  (opening, name) = (each(openings), each("b.txt", "draft.svg"))
  before = concat([opening, rest])
  with_tool(() => {
    write_file(name, before)
    result = run_command("cup.txt {name}")
    if before.is_empty() or before.starts_with("<svg") {
      expect result == run_command("cup.txt new.svg") and result.exit_code == 0
      expect read_file(name) == read_file("new.svg")
    } else {
      expect result == refusal(name) and read_file_bytes(name) == before
    }
  })
}

test "a file that can't be read is left alone, though it could be written" with scenarios {
  before = each("", "<svg/>", second_draft)
  with_tool(() => {
    write_file("locked", before)
    main_host().edit_disk(disk => {
      with Fs, Disk, FileInfo, FileControl = edit disk { file_details.chmod("locked", 0x80) }
    })

    expect run_command("cup.txt locked") == refusal("locked")
    expect read_file("locked") == before
  })
}

test "a mistake in the plan is reported before a file is refused" with scenarios {
  with_tool(() => {
    expect run_command("- cup.txt", input: "spout tap at 0 100\n")
      == CommandResult { exit_code: 1, stderr: "buckets: line 1: `drips` is missing\n" }
  })
}

test "whatever fails, the picture is saved whole or not at all" with scenarios {
  with_tool(() => check_all_or_nothing("cup.txt cup.svg"))
}

test "a reader that goes away ends the tool with 141" with scenarios {
  with_tool(() => {
    process = start_command("cup.txt")
    process.close_output()
    expect process.wait_for_exit(1m) == 141
  })
}
