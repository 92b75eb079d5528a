// These tests run the real main on a simulated machine.
import tasks
import server/scenarios { CommandResult, run_command, start_command }
import ./settlement { Settlement }

const demo: [u8] = embed "../demo/load.json"
const demo_statements: [u8] = embed "../demo/statements.txt"

fn demo_text() -> Str { demo.utf8() else panic("the demo is UTF-8") }

fn with_tool(scene: fn()) {
  scenarios.run(main, autostart: false, files: [("load.json", demo_text())], scene)
}

test "the demo is settled, from a file or from standard input" with scenarios {
  with_tool(() => {
    expect run_command("load.json").stdout.bytes == demo_statements
    expect run_command("", input: demo_text()) == run_command("load.json")
  })
}

test "--json prints the settlement for programs" with scenarios {
  with_tool(() => {
    run = run_command("--json load.json")
    expect json.decode<Settlement>(run.stdout).statements.map(statement => statement.payout)
      == [3357.83, 2969.00, 3598.46]
  })
}

test "faulty records exit with 1, and print no statement" with scenarios {
  (good, bad, message) = each(
    (
      "10405.29",
      "10405",
      "the buyer's total is 10405.00, but the carcasses come to 10405.29 after penalties",
    ),
    ("A102", "A101", "two animals were loaded with the tag A101"),
    (`"O"}`, `"P"}`, "the grid has no price for carcass 6"),
    ("A102", " ", "an animal of Ashgrove has a blank tag"),
    (`"id": "2"`, `"id": "1"`, "carcass 1 is listed twice"),
    (`A102", "farm": "A`, `A102", "farm": "a`, `"Ashgrove" and "ashgrove" look like the same farm`),
    (`"from_weight": 420`, `"from_weight": 348`, "more than one row of the grid prices carcass 3"),
    ("352.5", "90000000000000000", "the weights or amounts are too large to add up"),
    ("620", "0", `"animals[0].live_weight": must be above 0`),
    ("penalties", "penalty", `"carcasses[2]": line 15: the name at column 6 isn't allowed here`),
    (
      "760",
      "500",
      "no unmatched animal could be carcass 4: check the scans, sexes, weights and dressing range, or use --hold to pay the rest",
    ),
  )
  with_tool(() => {
    expect run_command("", input: demo_text().replace(good, bad))
      == CommandResult { exit_code: 1, stderr: "proceeds: {message}\n" }
  })
}

test "--hold pays the rest of a load that's unexplained, and leaves other refusals" with scenarios {
  with_tool(() => {
    expect run_command("--hold load.json") == run_command("load.json")

    run = run_command("--hold", input: demo_text().replace("760", "500"))
    expect run.exit_code == 0 and run.stdout.contains("\nHeld for carcass 4    2,227.05\n")

    wrong_total = demo_text().replace("760", "500").replace("10405.29", "10405")
    expect run_command("--hold", input: wrong_total) == run_command("", input: wrong_total)
    expect run_command("--hold", input: wrong_total).exit_code == 1
  })
}

test "a file that can't be read exits with 2" with scenarios {
  with_tool(() => {
    expect run_command("x")
      == CommandResult { exit_code: 2, stderr: "proceeds: \"x\": no such file or folder\n" }
  })
}

test "a wrong option exits with 2, and prints no statement" with scenarios {
  with_tool(() => {
    run = run_command("--csv load.json")
    expect run.exit_code == 2 and run.stdout == ""
  })
}

// Changes one byte of the demo, or truncates it there.
test "damaged input doesn't hang or crash the program" (position: u16, new_byte: u8?, hold: Bool) {
  var input = copy demo
  index = Int(position) % input.size
  if new_byte is some(byte) { input[index] = byte } else { input.truncate(index) }
  _ = tasks.isolated(
    limits: tasks.Limits { cpu: :total(1s), memory: 1 << 28 },
    () => output_for(input, hold, as_json: false).size catch _ { 0 },
  )
}

test "a reader that goes away ends the tool with 141" with scenarios {
  with_tool(() => {
    process = start_command("load.json")
    process.close_output()
    expect process.wait_for_exit(1m) == 141
  })
}
