import ./jumbles { jumble, staggered }
import ./plan { Rate }
import ./samples { bucket, spout }

const tap = "spout tap at 0 100 drips 1/s\n"
const cup = "bucket cup at 0 50 holds 3 pours right"

// The message for a mistake on the line after the tap.
fn complaint(line: Str) -> Text {
  _ = read_plan(tap + line) catch mistake {
    expect mistake.line == 2
    return mistake.message
  }

  "accepted"
}

test "a plan is read, with comments, defaults and settings in any order" {
  plan = read_plan("""
    \u{feff}# A comment
    title  Two   cups\r

    spout tap drips 2.5/s at -0.5 100  # Another
    bucket cup at 0 50 holds 3 pours right
    bucket cup2 return 2s tip 150ms width 7.5 pours left holds 12 at 30 20
    """)
  expect plan.title == "Two cups"
  expect plan.spouts == [Spout { ..spout(0, 100, drops: 2500, ms: 1_000_000), x: -5000 }]
  expect plan.buckets == [
    bucket(0, 50),
    Bucket { ..bucket(30, 20, 12, :left, 150, 2000), name: "cup2", width: 75_000 },
  ]
}

fn cm(length: Int) -> Text { (F64(length) / 10_000.0).to_fixed(1) }

test "a sculpture that's written out is read back the same" (seed: u32) {
  var plan = each(jumble(seed), staggered(seed)), text = "title {plan.title}\n"
  for edit part in plan.spouts {
    Spout { name, x, height, rate, opens_ms } = part
    text += "spout {name} at {cm(x)} {cm(height)} drips {rate.drops}/{rate.ms}ms"
    text += if opens_ms == 0 { "\n" } else { " opens {opens_ms}ms\n" }
    part.rate = Rate { drops: 1000 * part.rate.drops, ms: 1000 * part.rate.ms }
  }

  for part in plan.buckets {
    text += "bucket {part.name} at {cm(part.x)} {cm(part.height)} holds {part.capacity}"
    text += " pours {part.pours.name} width {cm(part.width)}"
    text += " tip {part.tip_ms}ms return {part.return_ms}ms\n"
  }

  expect read_plan(text) == plan
}

test "a name is taken by a spout or a bucket alike" {
  expect complaint("bucket tap at 0 50 holds 3 pours right") == "the name tap is already taken"
  again = each("spout cup at 90 90 drips 1/s", "bucket cup at 90 50 holds 3 pours right")
  expect read_plan("{tap}{cup}\n{again}") fails Mistake {
    line: 3,
    message: "the name cup is already taken",
  }
}

test "a control character is refused even where it could pass for a space" {
  expect complaint("title A{each("\r", "\u{c}", "\u{b}")}{cup}") == "there's a control character"
  expect complaint("title\tA\t# \u{1b}") == "accepted"
}

// All that Unicode says must end a line.
const line_ends: List<Text> = [
  "\n",
  "\r\n",
  "\r",
  "\u{b}",
  "\u{c}",
  "\u{85}",
  "\u{2028}",
  "\u{2029}",
]

type LineEnd = Int where 0 <= it < 8
data Line { comment: Text?, end: LineEnd? }

test "however its lines end, a plan is read whole, or refused at the first odd one" (
  lines: [Line; 3],
) {
  parts = [tap.trim(), cup, "bucket pail at 0 20 holds 9 pours left"]
  var text = "", odd_line: Int? = none
  for index, line in lines {
    text += parts[index]
    if line.comment is some(comment) {
      text += "#" + comment.chars.map(char => "{char}").filter(it => not line_ends.has(it)).join("")
    }

    end = line_ends[line.end else 0]
    text += end
    if not end.ends_with("\n") { odd_line = odd_line else (index + 1) }
  }

  if odd_line is none {
    expect read_plan(text) == read_plan(parts.join("\n"))
  } else {
    expect read_plan(text) fails Mistake { line: odd_line, message: "there's a control character" }
  }
}

test "a comment may hold any character but a line break" {
  char = Char.of(u32(each(0..0x100) + each(0, 0x2000))) else panic("these are all characters")
  if char == '\n' { return }
  expect complaint(each("#{char}", "{cup} # a{char}b", "# a{char}\r\n"))
    == if line_ends.has("{char}") { "there's a control character" } else { "accepted" }
}

expect read_plan(cup) fails Mistake { line: none, message: "there's no spout" }
expect read_plan("title A\ntitle B") fails Mistake { line: 2, message: "there's already a title" }

test "a line that doesn't parse says why" {
  expect complaint("pump p").starts_with("expected `spout NAME")
  expect complaint("spout tap at 5 90 drips 1/s") == "the name tap is already taken"
  expect complaint("spout b at 5 90") == "`drips` is missing"
  expect complaint("spout b drips 1/s at 5") == "`at` is missing a value"
  expect complaint("spout b at 5 90 holds 3") == "expected one of at, drips, opens, but found holds"
  expect complaint("{cup} holds 4") == "`holds` is given twice"
  expect complaint("title \u{1b}[2J") == "there's a control character"
}

test "a value that's out of range is refused" {
  expect complaint("spout b at 5 90 drips 0/s").starts_with("`drips` takes")
  expect complaint("spout b drips 1/s at {each("5 0", "1000000.1 5", "x 5")}")
    .starts_with("`at` takes")
  expect complaint("bucket b at 0 50 pours left holds {each("0", "2.5", "1000000001")}")
    .starts_with("`holds` takes")
  expect complaint("bucket b at 0 50 holds 1 pours up") == "`pours` takes left or right"
  expect complaint("{cup} width 0").starts_with("`width` takes")
  expect complaint("{cup} tip 0s").starts_with("`tip` takes")
  expect complaint("{cup} return 25h").starts_with("`return` takes")
}

test "`opens` may be anywhere among a spout's settings, from 0s to 24h" {
  (time, opens_ms) =
    each(("0s", 0), ("1ms", 1), ("1.25s", 1250), ("2.5min", 150_000), ("24h", 86_400_000))
  settings = each(
    "opens {time} at 0 100 drips 1/s",
    "at 0 100 opens {time} drips 1/s",
    "at 0 100 drips 1/s opens {time}",
  )
  expect read_plan("spout tap {settings}").spouts == [spout(0, 100, 1000, 1_000_000, opens_ms)]
}

test "any other `opens` is refused by name" {
  second = "spout b at 5 90 drips 1/s opens"
  expect complaint("{second} {each("-1ms", "86400001ms", "0.0005s", "3", "0", "1m", "soon")}")
    == "`opens` takes a time such as 3s, in whole milliseconds from 0s to 24h"
  expect complaint(second) == "`opens` is missing a value"
  expect complaint("{second} 1s opens 1s") == "`opens` is given twice"
  expect complaint("{cup} opens 0s").ends_with("but found opens")
}

test "parts may not touch each other or the basin" {
  expect complaint("bucket b at 0 5 holds 1 pours left") == "b dips into the basin"
  expect complaint("bucket b at 10 95 holds 1 pours left") == "b touches tap"
  expect read_plan("{cup}\nspout s at 0 55 drips 1/s") fails Mistake {
    line: 2,
    message: "s touches cup",
  }

  expect read_plan("{tap}{cup}\nbucket b at 20 40 holds 1 pours left") fails Mistake {
    line: 3,
    message: "b touches cup",
  }

  expect read_plan(
    "{tap}{cup}\nbucket b at {each("20.1 40", "20 39.9")} holds 1 pours left"
  ).buckets.size == 2
}

test "any word in any place is read or refused, without a panic" (position: u8, word: Text) {
  var words = "{tap}{cup} width 10 tip 1s return 1s".split(' ').map(each_word => Text(each_word))
  words[Int(position) % words.size] = word
  _ = read_plan(words.join(" ")) catch _ { return }
}
