import system { FakeDisk }
import ./description { Description }
import ./helpers { about, family_questions, hour, journal_of, story_on }
import ./question { Question }
import ./question_file
import ./subject { Subject, one_line }

with Fs, Disk, FileInfo, FileControl = FakeDisk.new()

fn every_kind_of_event() -> Journal {
  journal_of([
    (0s, :declined([Subject("Father’s \"shop\"")])),
    (1us, :started(hour)),
    (1s + 999us, :asked(family_questions()[1])),
    (2s, :good_moment),
    (3s, :refused([Subject("war"), Subject("Josef")])),
    (4s, :paused),
    (5s, :reopened(Subject("josef"))),
    (6s, :resumed),
    (7s, :asked(about("songs"))),
    (7s, :declined_next(family_questions()[3])),
    (8s, :ended),
    (9s, :started(hour)),
    (9s, :own_story),
    (9s, :end_not_marked),
    (9s, :described(12, Description.of(family_questions()[1]), [])),
    (9s, :described(12, story_on("The flood"), [Subject("The flood")])),
  ])
}

// Saves as a run does that has just loaded the folder.
fn save_over(log: Journal, clock_lead: Duration = 0s) {
  var index_file = IndexFile(index_of(load("gran").log))
  save("gran", edit index_file, log, Zone.new_utc(), clock_lead)
}

test "a journal is the same after it's saved and loaded, to the microsecond" {
  _lock = lock("gran")
  expect load("gran").log.entries.is_empty()
  save_over(every_kind_of_event())
  expect load("gran").log.entries == every_kind_of_event().entries
  expect load("gran").log.is_declined(Subject("war"))
}

fn saved_question(fields: Str) -> Text {
  asked = `{"text":"Why?",` + fields + `,"weight":"light","minutes":1}`
  `{"marks":[{"at":"1970-01-01T00:00:00.000Z","event":{"declined_next":`
    + asked
    + `}}],"clock_lead":0}`
}

test "a question is saved with its topics and its people in one list" {
  (cells, fields) = each(
    (
      "1950,war;home,Al",
      `"years":{"first":1950,"last":1950},"subjects":["war","home","Al"],"people_count":1`,
    ),
    (",,", `"subjects":["Why?"],"people_count":0`),
    (",,Al;Bo", `"subjects":["Why?","Al","Bo"],"people_count":2`),
    (",Why?,Al", `"subjects":["Why?","Al"],"people_count":1`),
    (",Why?;home,", `"subjects":["Why?","home"],"people_count":0`),
  )
  asked = question_file.parse("question,years,topics,people,weight,minutes\nWhy?,{cells},light,1")
  log = journal_of([(0s, :declined_next(asked[0]))])
  _lock = lock("gran")
  save_over(log)
  expect io.read_text("gran/journal.json") == saved_question(fields)
  expect load("gran").log.entries == log.entries
}

test "a question that an older build saved with no count of people keeps its subjects" {
  subjects = each(`"subjects":["Why?"]`, `"subjects":["Why?","Al"]`, `"subjects":["war","Al"]`)
  io.make_folders("gran")
  io.save("gran/journal.json", saved_question(subjects))
  save_over(load("gran").log)
  expect io.read_text("gran/journal.json") == saved_question(subjects + `,"people_count":0`)
}

test "a question that counts more people than it has subjects is damaged" {
  io.make_folders("gran")
  io.save("gran/journal.json", saved_question(`"subjects":["Why?"],"people_count":2`))
  expect load("gran") fails json.Error { .. }
}

// Characters that are dropped, replaced or combined on the way to a subject's key.
const awkward: List<Text> = [
  "a",
  "É",
  "ß",
  "İ",
  " ",
  "\n",
  "’",
  "\"",
  "\x1b",
  "\u{85}",
  "\u{a0}",
  "\u{301}",
  "\u{200b}",
  "\u{202e}",
  "\u{feff}",
]

test "however a subject was typed, it's still declined after a save and a load" (picks: List<u8>) {
  typed = picks.map(pick => awkward[Int(pick) % awkward.size]).join("")
  _lock = lock("gran")
  save_over(journal_of([(0s, :declined([Subject(typed)]))]))
  expect load("gran").log.is_declined(Subject(typed))
}

test "however a question was typed, the next run knows its index as untouched" (picks: List<u8>) {
  typed = one_line(picks.map(pick => awkward[Int(pick) % awkward.size]).join(""))
  asked = Question(typed, none, [Subject(typed)], [], :medium, 5)
  _lock = lock("gran")
  save_over(journal_of([
    (0s, :started(hour)),
    (1s, :asked(asked)),
    (2s, :refused(asked.subjects())),
  ]))
  save_over(load("gran").log)
  expect io.list_names("gran") == ["index.txt", "journal.json"]
}

// A save makes fewer changes to the disk than this.
const enough_changes = 16

test "a power cut in the first save leaves all of the journal or none" {
  io.make_folders("gran")
  Disk.power_loss_after = each(0..=enough_changes)
  save_over(every_kind_of_event()) catch _ {}
  Disk.restart(each(0..10))
  entries = load("gran").log.entries
  expect entries.is_empty() or entries == every_kind_of_event().entries
}

fn first_marks(count: Size) -> Journal {
  var log = Journal.new()
  for entry in every_kind_of_event().entries[..count] { expect log.add(entry.event, entry.at) }
  log
}

fn index_of(log: Journal) -> Text { index.render(log, Zone.new_utc()) }

test "a power cut in a later save loses no earlier mark, and never puts the index ahead" {
  _lock = lock("gran")
  count = each(1, 4, 9, 10)
  (earlier, later) = (first_marks(count), first_marks(count + 1))
  save_over(earlier)

  changes = each(0..=enough_changes)
  Disk.power_loss_after = changes
  var is_saved = true
  save_over(later) catch _ { is_saved = false }
  if changes == enough_changes { expect is_saved }
  Disk.restart(each(0..10))

  found = (load("gran").log.entries, io.read_text("gran/index.txt"))
  if is_saved {
    expect found == (later.entries, index_of(later))
  } else if found.0 == later.entries {
    expect found.1 == index_of(earlier) or found.1 == index_of(later)
  } else {
    expect found == (earlier.entries, index_of(earlier))
  }
}

test "the clock's lead is saved to the microsecond" {
  _lock = lock("gran")
  save_over(first_marks(9), 1h + 1us)
  expect load("gran").clock_lead == 1h + 1us
}

test "a journal that was saved with no lead still loads" {
  io.make_folders("gran")
  io.save(
    "gran/journal.json",
    `{"marks":[{"at":"2027-01-08T10:00:00Z","event":{"started":{"minutes":60,"closing_minutes":10}}}]}`,
  )
  expect load("gran").log.recorder is :running and load("gran").clock_lead == 0s
}

test "a damaged journal isn't taken for an empty one" {
  io.make_folders("gran")
  io.save("gran/journal.json", each("", "\{}", `{"marks":[`))
  expect load("gran") fails json.Error { .. }
  io.save("gran/journal.json", `{"marks":[{"at":"2027-01-08T10:00:00Z","event":"resumed"}]}`)
  expect load("gran") fails Problem.impossible_mark(1)
}

test "someone else's index.txt isn't replaced" {
  io.make_folders("gran")
  io.save("gran/index.txt", "my own notes")
  expect load("gran") fails Problem.foreign_index
}

test "a refusal that an earlier build saved with a mangled direction mark still holds" {
  io.make_folders("gran")
  io.save(
    "gran/journal.json",
    `{"marks":[{"at":"2027-01-08T10:00:00Z","event":{"declined":["Josef\ufffd"]}}]}`,
  )
  expect load("gran").log.is_declined(Subject(each("Josef", "Josef\u{200e}")))
}

test "a journal that describes something other than her own story is refused" {
  _lock = lock("gran")
  save_over(every_kind_of_event())
  wrong = "\"described\":[{each(-1, 2, 11, 14, 99)}"
  io.save("gran/journal.json", io.read_text("gran/journal.json").replace(`"described":[12`, wrong))
  expect load("gran") fails Problem.impossible_mark(15)
}

// A sitting with those of five marks that are chosen. Some differ only in their times or subjects.
fn sitting_with(chosen: [Bool]) -> Journal {
  marks: List<(Duration, Event)> = [
    (1s, :good_moment),
    (1s + 1us, :good_moment),
    (2s, :declined([Subject("home")])),
    (2s, :declined([Subject("war")])),
    (3s, :paused),
  ]

  var events: List<(Duration, Event)> = [(0s, :started(hour))]
  for place, mark in marks {
    if chosen[place] { events.push(mark) }
  }

  journal_of(events)
}

fn folder_contents() -> List<(Text, List<u8>)> {
  io.list_names("gran").map(name => (name, io.read("gran/{name}")))
}

test "a save keeps every mark that it finds, and is refused only if it can't" (
  found: [Bool; 5],
  own: [Bool; 5],
  has_all: Bool,
) {
  _lock = lock("gran")
  save_over(sitting_with(found))
  before = folder_contents()
  log = sitting_with(List.filled_by(5, place => own[place] or (has_all and found[place])))

  var is_saved = true
  save_over(log) catch _ { is_saved = false }
  expect is_saved == sitting_with(found).entries.all(entry => log.entries.has(entry))
  if is_saved {
    expect load("gran").log.entries == log.entries
  } else {
    expect folder_contents() == before
  }
}

test "a journal is cut after all of its marks, even if a subject looks like the place to cut" {
  marks = [`],"clock_lead"`, "home"].map(name => Mark {
    at: Moment.epoch(),
    event: :declined([Subject(name)]),
  })

  encoded = json.encode(Saved { marks, clock_lead: each(0s, 1h) })
  expect up_to_last_mark(encoded).ends_with(`{"declined":["home"]}}`)
}

test "a save replaces a journal that's missing, cut short or respaced, if no mark is lost by that" {
  _lock = lock("gran")
  save_over(first_marks(9))
  var index_file = IndexFile(index_of(first_marks(9)))
  text = io.read_text("gran/journal.json")
  changed: Text? = each(none, "", text.first_bytes(100), text.replace(`,"`, `, "`))
  io.remove("gran/journal.json")
  if changed is some(contents) { io.save("gran/journal.json", contents) }
  save("gran", edit index_file, first_marks(10), Zone.new_utc())
  expect load("gran").log.entries == first_marks(10).entries
}

test "a save leaves a damaged journal alone if it may have other marks" {
  _lock = lock("gran")
  save_over(first_marks(10))
  text = io.read_text("gran/journal.json")
  io.save("gran/journal.json", each("oops", text.first_bytes(text.size - 30)))
  before = folder_contents()
  var index_file = IndexFile("")
  expect save("gran", edit index_file, first_marks(5), Zone.new_utc()) fails Problem.unknown_marks
  expect folder_contents() == before
}
