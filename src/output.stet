// Standard output, whose failure has to be told from the journal's, since the work may be done.
import io
import queue { Queue }
import tasks

pub data Lost { cause: io.Error }

pub fn print(text: Str) {
  io.write_stdout(text) catch cause { fail Lost { cause } }
}

// Runs `work`, whose texts are printed by another task, so that a reader that's slow or has gone
// can't hold it up. Lost output is reported once the work is done.
pub fn in_background<R: Owned, E>(work: fn(fn(take Text)) -> R fails E) -> R {
  Queue<Text>.new(Size.max_items()).with_handle(texts => {
    (result, lost) = tasks.all(
      () => {
        done = work(text => { _ = queue.put(texts, text) }) catch failure {
          queue.close(texts)
          fail failure
        }

        queue.close(texts)
        done
      },
      // If the work fails, what it had said still gets a few seconds to come out.
      () => as_cleanup(() => {
        while queue.pop(texts) is :ok(text) {
          print(text) catch failure { return failure }
        }

        none
      }),
    )

    if lost is some(failure) { fail failure }
    result
  })
}
