import system { FakeDisk }
import ./helpers { about, family_questions, hour, journal_of }
import ./subject { Subject }

with Fs, Disk, FileInfo, FileControl = FakeDisk.new()

fn every_kind_of_event() -> Journal {
  journal_of([
    (0s, :declined([Subject("Father’s \"shop\"")])),
    (1us, :started(hour)),
    (1s + 999us, :asked(family_questions()[1])),
    (2s, :good_moment),
    (3s, :refused([Subject("war"), Subject("Josef")])),
    (4s, :paused),
    (5s, :reopened(Subject("josef"))),
    (6s, :resumed),
    (7s, :asked(about("songs"))),
    (8s, :ended),
  ])
}

test "a journal is the same after it's saved and loaded, to the microsecond" {
  _lock = lock("gran")
  expect load("gran").entries.is_empty()
  save("gran", every_kind_of_event(), Zone.new_utc())
  expect load("gran").entries == every_kind_of_event().entries
  expect load("gran").is_declined(Subject("war"))
}

test "a power cut in the first save leaves all of the journal or none" {
  io.make_folders("gran")
  Disk.power_loss_after = each(0..12)
  save("gran", every_kind_of_event(), Zone.new_utc()) catch _ {}
  Disk.restart(each(0..10))
  entries = load("gran").entries
  expect entries.is_empty() or entries == every_kind_of_event().entries
}

test "a damaged journal isn't taken for an empty one" {
  io.make_folders("gran")
  io.save("gran/journal.json", each("", "\{}", `{"marks":[`))
  expect load("gran") fails json.Error { .. }
  io.save("gran/journal.json", `{"marks":[{"at":"2027-01-08T10:00:00Z","event":"resumed"}]}`)
  expect load("gran") fails Problem.impossible_mark(1)
}

test "someone else's index.txt isn't replaced" {
  io.make_folders("gran")
  io.save("gran/index.txt", "my own notes")
  expect load("gran") fails Problem.foreign_index
}
