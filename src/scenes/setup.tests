// What the scenes share. A scene runs the real main on a simulated machine.
import io
import tasks
import server/scenarios { CommandResult, HostProcess, main_host, run_command }
import ../main

pub fn on_new_machine(scene: fn()) {
  scenarios.run(
    main.main,
    autostart: false,
    settings: ["TZ=JST-9"],
    files: [("/proc/sys/kernel/random/boot_id", "first\n"), ("/etc/machine-id", "ours\n")],
    () => scene(),
  )
}

// A depot, a van and a lab. The depot has a, b and c in cold storage, with ten minutes each.
pub fn with_dock(scene: fn()) {
  on_new_machine(() => {
    _ = ok("register depot --kind depot")
    _ = ok("register van --kind van")
    _ = ok("register lab --kind inspection")
    _ = ok("intake --as depot --allowance 10 --into cold a b c")
    scene()
  })
}

pub const offer_all = "offer --as depot --to van --cage c1 a b c"

pub fn handover(words: Str) -> CommandResult { run_command("dock {words}") }

// Runs a command that has to succeed, and returns what it printed.
pub fn ok(words: Str, warning: Str = "") -> Text {
  outcome = handover(words)
  expect (outcome.exit_code, outcome.stderr) == (0, warning)
  outcome.stdout
}

// Leaves out standard error, which warns that a golden journal is ahead of the date.
pub fn answer(words: Str) -> (Int, Text) {
  outcome = handover(words)
  (outcome.exit_code, outcome.stdout)
}

pub fn failure(exit_code: Int, message: Str) -> CommandResult {
  CommandResult { exit_code, stderr: "handover: {message}\n" }
}

pub fn ahead(gap: Str) -> Text {
  "handover: warning: the journal's times are {gap} ahead of the date\n"
}

// What a feed has printed, without the times.
pub fn news(feed: HostProcess) -> Text {
  feed.stdout().lines().filter_map(line => line.cut_text("  ").1).join("\n")
}

// Acts as a station that's slow to finish reading or writing.
pub fn hold_lock(time: Duration, is_reader: Bool = false) {
  main_host().run_function(() => {
    _lock = io.lock("dock/journal", shared: is_reader) catch e { panic("the lock is free: {e}") }
    _ = tasks.sleep(time)
  })
}

// Runs a command that has to wait six seconds for the lock.
pub fn behind_lock(words: Str, is_reader: Bool) -> CommandResult {
  (_, outcome) = tasks.all(
    () => hold_lock(7s, is_reader),
    () => {
      _ = tasks.sleep(1s)
      handover(words)
    },
  )

  outcome
}
