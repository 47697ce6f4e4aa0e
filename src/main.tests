// These tests run the real main on a simulated machine.
import server/scenarios { CommandResult, move_clock, read_file, run_command, wait, write_file }

fn handover(words: Str) -> CommandResult { run_command("dock {words}") }

// Runs a command that has to succeed, and returns what it printed.
fn ok(words: Str) -> Text {
  outcome = handover(words)
  expect (outcome.exit_code, outcome.stderr) == (0, "")
  outcome.stdout
}

fn failure(exit_code: Int, message: Str) -> CommandResult {
  CommandResult { exit_code, stderr: "handover: {message}\n" }
}

// A depot, a van and a lab. The depot has a, b and c in cold storage, with ten minutes each.
fn with_dock(scene: fn()) {
  scenarios.run(
    main,
    autostart: false,
    settings: ["TZ=JST-9"],
    files: [("/proc/sys/kernel/random/boot_id", "first\n")],
    () => {
      _ = ok("register depot --kind depot")
      _ = ok("register van --kind van")
      _ = ok("register lab --kind inspection")
      _ = ok("intake --as depot --allowance 10 --into cold a b c")
      scene()
    },
  )
}

test "a history shows each move, and can stop at a past time" with scenarios {
  with_dock(() => {
    wait(1m)
    expect ok("move --as depot --into warm a ａ")
      == "a: moved out of cold storage by depot, warm, 10m00s left\n"
    wait(150s)
    _ = ok("move --as depot --into cold a")
    wait(1h)
    expect ok("history a") == """
      a at 2027-03-01T19:03:30+09:00: kept by depot, cold, 7m30s left
      FROM                       KEEPER  STORAGE  WARM SO FAR  EVENT
      2027-03-01T18:00:00+09:00  depot   cold           0m00s  taken in by depot
      2027-03-01T18:01:00+09:00  depot   warm           0m00s  moved out of cold storage by depot
      2027-03-01T18:03:30+09:00  depot   cold           2m30s  moved into cold storage by depot

      """
    expect ok("history a --at 2027-03-01T18:02:00+09:00")
      .contains(": kept by depot, warm, 9m00s left\n")
    expect ok("history a --at 2027-03-01T08:59:59Z")
      == "a at 2027-03-01T17:59:59+09:00: not yet taken in\n"
  })
}

test "warm time goes on adding up when the date is set back" with scenarios {
  with_dock(() => {
    _ = ok("move --as depot --into warm a")
    wait(2m)
    move_clock(-1h)
    wait(1m)
    expect ok("move --as depot --into cold a").ends_with("cold, 7m00s left\n")
    move_clock(1h)
    expect ok("history a").contains("cold, 7m00s left\n")
  })
}

test "each kind of failure has its exit code, and writes nothing" with scenarios {
  with_dock(() => {
    journal = read_file("dock/journal") else panic("it has been made")
    expect handover("move --as van --into warm a") == failure(1, "a is kept by another station")
    expect handover("history z") == failure(1, "there's no parcel z")
    expect handover("history a --at 9999-01-01T00:00:00Z")
      == failure(1, "that time hasn't come yet")
    expect handover("move --as depot --into warm").exit_code == 2
    expect handover("intake --as depot --allowance -1 --into cold d").exit_code == 2
    expect run_command("typo history a") == failure(3, "typo: no such file or folder")
    expect read_file("dock/journal") == journal

    write_file("dock/journal", journal.replace("lab", "lob"))
    expect handover("history a") == failure(3, "line 3 of the journal is damaged")
  })
}
