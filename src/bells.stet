// Wakes a waiting process when another station writes to the journal.
import file_watch { TreeWatch }
import tasks
import ./journals

// Warm time passes with no write to announce it, so a waiter also looks this often.
const tick = 1s

pub unique type Bell { watch: TreeWatch }

// Make one before the journal is first read, so that no write falls in between.
pub fn Bell.new(folder: Path) -> Bell {
  Bell { watch: file_watch.watch_tree_filtered(folder, [], is_other_file) }
}

// Returns at the next write, or after a tick.
pub fn Bell.wait(edit self) {
  _ = tasks.limit_waits(tick, () => @watch.next_skipping(is_other_file))
}

fn is_other_file(path: [u8], _is_folder: Bool) -> Bool { path != journals.file_name.bytes }
