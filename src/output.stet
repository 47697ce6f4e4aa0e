// Standard output, whose failure has to be told from the journal's, since the work may be done.
import exec { Exec }
import io
import net { Net }
import queue { Queue }
import tasks

pub data Lost { cause: io.Error }

pub fn print(text: Str) {
  io.write_stdout(text) catch cause { fail Lost { cause } }
}

pub fn warn(take line: Text) { io.print_error(line) }

// Runs `work` with its own `print` and `warn`, which leave the writing to other tasks, so that a
// reader that's slow or has gone can't hold it up. Lost output is reported once the work is done.
pub fn in_background<R: Owned, E>(work: fn(fn(take Text), fn(take Text)) -> R fails E) -> R {
  Queue<Text>.new(Size.max_items()).with_handle(texts => {
    Queue<Text>.new(Size.max_items()).with_handle(warnings => {
      (result, lost, _) = tasks.all(
        () => {
          done = work(
            text => { _ = queue.put(texts, text) },
            line => { _ = queue.put(warnings, line) },
          ) catch failure {
            queue.close(texts)
            queue.close(warnings)
            fail failure
          }

          queue.close(texts)
          queue.close(warnings)
          done
        },
        // If the work fails, what it had said still gets a few seconds to come out.
        () => as_cleanup(() => {
          while queue.pop(texts) is :ok(text) {
            print(text) catch failure { return failure }
          }

          none
        }),
        () => as_cleanup(() => {
          // `warn` holds up every task while it waits, so it's only the fallback.
          stream = Exec.standard_stream(:error)
          while queue.pop(warnings) is :ok(line) {
            if stream is :ok(errors) { _ = Net.write(errors, "{line}\n") } else { warn(line) }
          }
        }),
      )

      if lost is some(failure) { fail failure }
      result
    })
  })
}
