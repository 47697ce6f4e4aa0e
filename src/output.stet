// Standard output, whose failure has to be told from the journal's, since the work may be done.
import io

pub data Lost { cause: io.Error }

pub fn print(text: Str) {
  io.write_stdout(text) catch cause { fail Lost { cause } }
}
