// Runs the examples in README.md, which are its indented lines.
import server/scenarios { run_command, start_command, wait }
import ./setup { on_new_machine }

const readme: [u8] = embed "../../README.md"

// `shown` is the output that the page gives below the command, if it gives any.
data Example { command: Text, shown: Text = "" }

fn examples() -> List<Example> {
  var found = List<Example>()
  for line in readme.utf8_lossy().lines() {
    code = line.strip_prefix("    ") else continue
    if code.strip_prefix("# ") is some(output) {
      found[found.size - 1].shown.add("{output}\n")
    } else {
      found.push(Example { command: code })
    }
  }

  found
}

test "README.md's examples run in order from an empty folder, and print what it shows"
    with scenarios {
  on_new_machine(() => {
    expect not examples().is_empty()
    for example in examples() {
      match example.command.cut(' ') {
        ("sleep", some(seconds)) => wait((seconds.to_int() else panic("it's a number")) * 1s)
        ("kill", _) => {}  // The scene's end stops what's in the background.
        ("handover", some(words)) if words.ends_with(" &") =>
          expect start_command(words.trim_suffix(" &")).wait_for_exit(1s) is none
        ("handover", some(words)) => {
          outcome = run_command(words)
          exit_code = if words.contains("--wait") { 4 } else { 0 }
          expect (outcome.exit_code, outcome.stderr) == (exit_code, "")
          if not example.shown.is_empty() { expect outcome.stdout == example.shown }
        }
        else => panic("an example uses only handover, sleep and kill")
      }
    }
  })
}
