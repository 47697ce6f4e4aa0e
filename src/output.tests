import system { FakeStdout }

with Stdout, Console = FakeStdout.new()

data Trouble {}

test "what was said in the background comes out in order, even if the work fails at once" {
  expect in_background(say => {
    say("one\n")
    say("two\n")
    fail Trouble {}
  }) fails Trouble(_)

  expect Stdout.out == "one\ntwo\n".bytes
}
