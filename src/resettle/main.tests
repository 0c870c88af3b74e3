// These tests run the real main on a simulated machine.
import server/scenarios { CommandResult, run_command }

const example: Str = embed "../../examples/trunks.json"
const example_list: Str = embed "../../examples/trunks.txt"

fn with_tool(scene: fn()) {
  scenarios.run(main, autostart: false, files: [("trunks.json", example)], scene)
}

fn refusal(message: Str) -> CommandResult {
  CommandResult { exit_code: 1, stderr: "resettle: {message}\n" }
}

test "an order is read from a file or from standard input" with scenarios {
  with_tool(() => {
    expect run_command("trunks.json") == CommandResult { stdout: example_list }
    expect run_command("", input: example) == run_command("trunks.json")
    expect run_command("x")
      == CommandResult { exit_code: 2, stderr: "resettle: \"x\": no such file or folder\n" }
  })
}

test "a mistake in an order is refused, and its place is named" with scenarios {
  with_tool(() => {
    expect run_command("", input: example.replace(`"name": "Kamau"`, `"name": "Kamua"`))
      == refusal(`batches[3] names "Kamau", who isn't a member`)
    expect run_command("", input: example.replace("1500", "-1500"))
      == refusal(`"members[1].advance": must be at least 0`)
    expect run_command("", input: example.replace("220", "220.125"))
      == refusal(`"stages[1].rate": must have at most 2 digits after the point`)
    expect run_command("", input: example.replace(`"sheets":`, `"sheet":`))
      == refusal(`"stages[0]": line 5: sheet isn't allowed here. Did you mean sheets?`)
  })
}

test "the revised order can be read back, and leaves nothing to hand over" with scenarios {
  with_tool(() => {
    again = run_command("", input: run_command("--revised trunks.json").stdout).stdout
    expect again.starts_with(
      "30 pieces wanted: 5 finished, 25 assigned. 0 canceled.\n\nSheet accounts\n"
    )
    expect again.cut_text("Earnings").1 == example_list.cut_text("Earnings").1
  })
}

test "a damaged file is either settled or refused" (position: u16, new_byte: u8?) with scenarios {
  var input = copy example.bytes
  at = Int(position) % input.size
  if new_byte is some(byte) { input[at] = byte } else { input.truncate(at) }
  with_tool(() => {
    scenarios.write_file("damaged.json", input)
    outcome = run_command("damaged.json")
    expect outcome.exit_code == if outcome.stdout.is_empty() { 1 } else { 0 }
  })
}
