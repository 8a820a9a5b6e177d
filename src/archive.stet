// The folder that keeps one person's interviews. Its journal is the record, and its index is
// written afresh from that.
import io
import json { Json }
import time
import zone { Zone }
import ./index
import ./index_file { IndexFile }
import ./journal { Event, Journal }

// Nothing that follows from the marks is saved. Loading adds each again, so a file that was edited
// by hand can't break the journal's rules.
data Saved { marks: List<Mark>, clock_lead: time.Milliseconds = 0s }
data Mark { at: Moment, event: Event }

Saved is Json { is_saved = true }

// `clock_lead` is how far the times of the open sitting's marks are ahead of the computer's clock.
pub data Contents { log: Journal, clock_lead: Duration = 0s }

pub type Problem = in_use | foreign_index | impossible_mark(Int)

pub Problem is Shown {
  fn text(self) -> LogLine {
    match self {
      :in_use => "another prompter is using it"
      :foreign_index => "it has an index.txt but no journal.json, and the index would be lost"
      :impossible_mark(number) => "mark {number} in journal.json can't follow the ones before it"
    }
  }
}

// Creates the folder if it's missing, and keeps other prompters out until the result is dropped.
pub fn lock(folder: Path) -> io.Lock {
  io.make_private_folders(folder)
  io.lock("{folder}/", 0s) catch io.Error { reason: :busy, .. } { fail Problem.in_use }
}

pub fn load(folder: Path) -> Contents {
  bytes = io.read("{folder}/journal.json") catch io.Error { reason: :missing, .. } {
    if io.exists("{folder}/index.txt") { fail Problem.foreign_index }
    return Contents { log: Journal.new() }
  }

  saved = json.decode_saved<Saved>(bytes)
  var log = Journal.new()
  for place, mark in saved.marks {
    if not log.add(mark.event, mark.at) { fail Problem.impossible_mark(place + 1) }
  }

  Contents { log, clock_lead: saved.clock_lead }
}

pub fn save(
  folder: Path,
  edit index_file: IndexFile,
  log: Journal,
  local: Zone,
  clock_lead: Duration = 0s,
) {
  marks = log.entries.map(entry => Mark { at: entry.at, event: entry.event })

  // The journal goes first, since the next run can mend the index from it.
  io.save("{folder}/journal.json", json.encode(Saved { marks, clock_lead }))
  index_file.replace(folder, index.render(log, local))
}
