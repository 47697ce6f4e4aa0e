import system { FakeStdout }
import unix { FakeStderr, Stderr }

with Stdout, Console = FakeStdout.new(), Stderr = FakeStderr.new()

data Trouble {}

test "what was said in the background comes out in order, even if the work fails at once" {
  Exec.standard_stream.answer_next(:failed(:denied))  // The warning has to take the fallback.
  expect in_background((say, complain) => {
    say("one\n")
    complain("careful")
    say("two\n")
    fail Trouble {}
  }) fails Trouble(_)

  expect Stdout.out == "one\ntwo\n".bytes
  expect Stderr.bytes == "careful\n".bytes
}
