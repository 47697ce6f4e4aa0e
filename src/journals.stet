// The one file that the stations share. Records are only ever added to it, one writer at a time.
//
// Each line is a record, a space and a checksum of all the records so far. A line's newline is
// written only once the rest of it is on the disk. So whatever follows the last newline is a write
// that never finished, and a whole line that fails its checksum is damage, even if it's the last.
import crc
import io

pub const file_name = "journal"

// A turn takes milliseconds, so a lock that's held this long has a suspended or stuck owner.
const lock_wait = 10s

pub type Damage = bad_checksum(line: Int) | rewritten

// The wait for the lock ran out. Nothing was read or written, so it's safe to try again.
pub data Locked { cause: io.Error }

fn lock_or_fail<R: Owned>(lock: fn() -> R fails io.Error) -> R {
  lock() catch cause {
    if cause.reason is :busy { fail Locked { cause } } else { fail cause }
  }
}

// How far this process has read.
type Position { offset: Size = 0, lines: Size = 0, checksum: u32 = 0 }

const suffix_size = 9

fn Position.suffix(self) -> Text { " {Int(@checksum).hex(8)}" }

fn Position.after(self, record: [u8]) -> Position {
  Position {
    offset: @offset + record.size + suffix_size + 1,
    lines: @lines + 1,
    checksum: crc.crc32(@checksum, record),
  }
}

pub type Journal { folder: io.Folder, position: Position = Position {} }

// Other stations can write in the folder, so no link in it is followed.
pub fn Journal.open(folder: Path) -> Journal { Journal { folder: io.Folder.open_to_edit(folder) } }

// Makes the folder and an empty journal, unless they exist.
pub fn create(folder: Path) {
  // The journal's name is on the disk before anything is recorded under it.
  claim if succeeds { io.Folder.open_to_write(durable: true) returned _ }

  _ = io.Folder.open_or_create(folder).open_to_write(file_name)
}

// Passes on each record that's new to this process, with its line number.
pub fn Journal.read_new<E>(edit self, visit: fn([u8], Int) fails E) {
  @scan(@fetch_between_turns(), visit)
}

// The lock is released before any record is parsed, so that a long replay holds nobody up.
fn Journal.fetch_between_turns(self) -> List<u8> {
  file = @folder.open(file_name)
  lock_or_fail(() => file.lock(lock_wait, shared: true))
  @fetch(file)
}

// Like `read_new`, but every other process then waits until the result is dropped. The kernel
// releases the lock however this process ends.
pub fn Journal.take_turn<E>(edit self, visit: fn([u8], Int) fails E) -> io.Appender {
  turn = lock_or_fail(() => @folder.open_appender(file_name, wait: lock_wait))
  @scan(@fetch(turn.file), visit)
  turn
}

pub fn Journal.append(edit self, edit turn: io.Appender, record: [u8]) {
  require not record.has('\n')

  // It only succeeds once all that it wrote is on the disk.
  claim if succeeds { turn.synced_size == turn.size }

  // It keeps all that has been read, and puts just one whole line after that.
  claim every found: List<u8> {
    if succeeds
        and (old turn.added).is_empty()
        and found.size == old turn.size
        and old @position.offset <= found.size {
      turn.contents(found)
        == found[..old @position.offset] + record + @position.suffix().bytes + ['\n']
    }
  }

  next = @position.after(record)
  turn.cut_to(@position.offset)
  turn.add(concat([record, next.suffix()]))
  turn.sync()
  turn.add("\n")
  turn.sync()
  @position = next
}

fn Journal.fetch(self, file: io.File) -> List<u8> {
  size = file.size()
  if size < @position.offset or not @is_continued_by(file) { fail Damage.rewritten }
  if size == @position.offset { return [] }

  // A writer may have been killed just before its last sync, and nobody may act on a record that a
  // power cut could still take back.
  file.sync()
  file.read_exact(@position.offset, size - @position.offset) else fail Damage.rewritten
}

fn Journal.is_continued_by(self, file: io.File) -> Bool {
  if @position.lines == 0 { return true }
  found = file.read_exact(@position.offset - suffix_size - 1, suffix_size) else return false
  found == @position.suffix().bytes
}

fn Journal.scan<E>(edit self, bytes: [u8], visit: fn([u8], Int) fails E) {
  last_newline = bytes.find_last('\n') else return
  for line in bytes[..last_newline].split('\n') {
    (record, _) = line.cut_last(' ')
    next = @position.after(record)
    if line[record.size..] != next.suffix().bytes { fail Damage.bad_checksum(next.lines) }
    visit(record, next.lines)
    @position = next
  }
}
