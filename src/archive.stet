// The folder that keeps one person's interviews. Its journal is the record, and its index is
// written afresh from that.
import io
import json { Json }
import time
import zone { Zone }
import ./index
import ./index_file { IndexFile }
import ./journal { Event, Journal }

// Nothing that follows from the marks is saved. Loading adds each again, so a file that was edited
// by hand can't break the journal's rules.
//
// The order of these fields matters. `up_to_last_mark` needs `marks` to come first, and
// `clock_lead` straight after.
data Saved { marks: List<Mark>, clock_lead: time.Milliseconds = 0s }
data Mark { at: Moment, event: Event }

Saved is Json { is_saved = true }

// Cuts the text of a Saved just before its list of marks closes, if it gets that far. What's left
// is the start of every later save, since marks are only ever added at the end.
fn up_to_last_mark(encoded: [u8]) -> [u8] { encoded.cut_bytes(`],"clock_lead"`).0 }

// `clock_lead` is how far the times of the open sitting's marks are ahead of the computer's clock.
pub data Contents { log: Journal, clock_lead: Duration = 0s }

pub type Problem = in_use | foreign_index | impossible_mark(Int) | other_marks | unknown_marks

pub Problem is Shown {
  fn text(self) -> LogLine {
    match self {
      :in_use => "another prompter is using it"
      :foreign_index => "it has an index.txt but no journal.json, and the index would be lost"
      :impossible_mark(number) => "mark {number} in journal.json can't follow the ones before it"
      :other_marks => "the folder has marks that this prompter lacks"
      :unknown_marks => "journal.json is damaged, and may have other marks"
    }
  }
}

// Creates the folder if it's missing, and keeps other prompters out until the result is dropped.
pub fn lock(folder: Path) -> io.Lock {
  io.make_private_folders(folder)
  io.lock("{folder}/", 0s) catch io.Error { reason: :busy, .. } { fail Problem.in_use }
}

pub fn load(folder: Path) -> Contents {
  bytes = io.read("{folder}/journal.json") catch io.Error { reason: :missing, .. } {
    if io.exists("{folder}/index.txt") { fail Problem.foreign_index }
    return Contents { log: Journal.new() }
  }

  saved = json.decode_saved<Saved>(bytes)
  var log = Journal.new()
  for place, mark in saved.marks {
    if not log.add(mark.event, mark.at) { fail Problem.impossible_mark(place + 1) }
  }

  Contents { log, clock_lead: saved.clock_lead }
}

pub fn save(
  folder: Path,
  edit index_file: IndexFile,
  log: Journal,
  local: Zone,
  clock_lead: Duration = 0s,
) {
  marks = log.entries.map(entry => Mark { at: entry.at, event: entry.event })

  encoded = json.encode(Saved { marks, clock_lead })

  // The journal goes first, since the next run can mend the index from it. If the folder has been
  // replaced, the lock stayed with the old one, so another prompter may have saved here.
  io.update("{folder}/journal.json", wait: 0s, found => {
    if found is some(bytes) { check_all_kept(bytes, marks, encoded) }
    copy encoded.bytes
  })

  index_file.replace(folder, index.render(log, local))
}

// Fails unless each mark in the file that was found is among `marks`, in the same order.
fn check_all_kept(found: [u8], marks: [Mark], encoded: [u8]) {
  // Usually it's this run's last save, and needn't be parsed. One that was cut short passes too.
  if encoded.starts_with(up_to_last_mark(found)) { return }

  saved = json.decode_saved<Saved>(found) catch _ { fail Problem.unknown_marks }
  var kept = 0
  for mark in marks {
    if saved.marks.get(kept) == mark { kept += 1 }
  }

  if kept < saved.marks.size { fail Problem.other_marks }
}
