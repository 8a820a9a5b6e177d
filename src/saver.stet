// Keeps the folder up to date with the interview. All that a run knows of its saves is here.
import zone { Zone }
import ./archive
import ./index
import ./index_file { IndexFile }
import ./interview { Interview }
import ./steady_clock { SteadyClock, is_same_lead }

pub type Saver {
  folder: Path,
  index_file: IndexFile,
  // This starts as none, so that a folder that can't be written shows up at once.
  saved_marks: Size? = none,
  saved_lead: Duration,
  // Why `try_save` last failed, until a save succeeds.
  pub readonly problem: Text? = none,
}

// What he's told about the saves. `copies` names those that this run has made of an edited index.
pub data SaveStatus { problem: Text? = none, copies: List<Text> = [] }

// `loaded` is what the folder had when the run began.
pub fn Saver.new(take folder: Path, loaded: archive.Contents, local: Zone) -> Saver {
  index_file = IndexFile(index.render(loaded.log, local))
  Saver { folder, index_file, saved_lead: loaded.clock_lead }
}

pub fn Saver.status(self) -> SaveStatus {
  SaveStatus { problem: @problem, copies: @index_file.copies }
}

// Does nothing if the folder is up to date.
pub fn Saver.save(edit self, talk: Interview, clock: SteadyClock, local: Zone) {
  (marks, lead) = (talk.log.entries.size, @lead_to_save(talk, clock))
  if @saved_marks == marks and is_same_lead(lead, @saved_lead) { return }

  archive.save(@folder, edit @index_file, talk.log, local, lead)
  (@saved_marks, @saved_lead, @problem) = (marks, lead, none)
}

// She won't wait for a full disk, so this only notes a failure, and the interview goes on.
pub fn Saver.try_save(edit self, talk: Interview, clock: SteadyClock, local: Zone) {
  @save(talk, clock, local) catch e { @problem = "{e}" }
}

// The computer's clock may be wrong at a restart, so the sitting keeps the lead that it had until
// he answers. After a lull this run has kept pace with the recorder all along.
fn Saver.lead_to_save(self, talk: Interview, clock: SteadyClock) -> Duration {
  if talk.interruption == :restart { @saved_lead } else { clock.lead() }
}
