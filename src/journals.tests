import system { FakeDisk }

with Fs, Disk, FileInfo, FileControl = FakeDisk.new()

fn add(record: Str) {
  create("dock")
  var journal = Journal.open("dock")
  var turn = journal.take_turn((_, _) => {})
  journal.append(edit turn, record)
}

fn Journal.news(edit self) -> Text {
  var records = List<Text>()
  @read_new((record, _) => records.push(record.utf8_lossy()))
  records.join(",")
}

fn read_all() -> Text {
  var journal = Journal.open("dock")
  journal.news()
}

test "a reader gets each record once" {
  add("one")
  var reader = Journal.open("dock")
  expect reader.news() == "one"
  for record in ["two words", ""] { add(record) }
  expect reader.news() == "two words,"
  expect reader.news() == ""
}

test "an unfinished line is ignored, and the next writer replaces it" {
  for record in ["one", "two"] { add(record) }
  io.save("dock/journal", io.read("dock/journal")[..each(13..26)])
  expect read_all() == "one"
  add("three")
  expect read_all() == "one,three"
}

test "damage to any byte before the last newline is reported" {
  for record in ["one", "two"] { add(record) }
  var bytes = io.read("dock/journal")
  (at, wrong) = (each(0..25), each(u8(0), '\n', '!'))
  if bytes[at] == wrong { return }
  bytes[at] = wrong
  io.save("dock/journal", bytes)
  expect read_all() fails Damage(:bad_checksum(_))
  expect add("three") fails Damage(:bad_checksum(_))
  expect io.read("dock/journal") == bytes
}

test "a line that has been taken out is noticed" {
  for record in ["one", "two"] { add(record) }
  io.save("dock/journal", io.read("dock/journal")[13..])
  expect read_all() fails Damage(:bad_checksum(1))
}

test "a reader notices that an older copy was restored, even once it has grown again" {
  add("one")
  backup = io.read("dock/journal")
  add("two")
  var reader = Journal.open("dock")
  expect reader.news() == "one,two"

  io.save("dock/journal", backup)
  for _ in 0..each(0..3) { add("six") }
  expect reader.news() fails Damage(:rewritten)
}

test "a power cut loses no record that was added" {
  add("one")
  Disk.power_loss_after = each(0..12)
  was_added = {
    add("two")
    true
  } catch _ {
    false
  }

  Disk.restart(each(0..10))
  found = read_all()
  expect found == "one,two" or (found == "one" and not was_added)
}

test "a power cut doesn't lose a new folder or its journal" {
  add("one")
  Disk.restart(each(0..10))
  expect read_all() == "one"
}
