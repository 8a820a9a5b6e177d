import zone { Zone }
import ./helpers { about, at, family_questions, hour, journal_of, story_on }
import ./index

fn after(actions: [Action]) -> Interview {
  var talk = Interview(family_questions(), Journal.new(), hour, at(0s))
  for action in actions { talk.act(action, at(0s)) }
  talk
}

fn Interview.next_text(self) -> Text { @question_on_screen()?.text else "nothing" }

test "declining a story closes its topic and its people, until he reopens them" {
  var talk = after([:start, :ask, :ask, :decline_current])
  talk.advance(at(50m))
  expect talk.next_text() == "songs?"
  talk.act(:reopen(Subject("Josef")), at(50m))
  expect talk.next_text() == "play?" and talk.log.is_declined(Subject("war"))
}

test "declining the suggestion leaves the story running" {
  talk = after([:start, :ask, :decline_next])
  expect talk.next_text() == "work?" and talk.log.is_declined(Subject("war"))
  expect Progress.of(talk.log).current()?.description?.title == "school?"
}

test "the suggestion changes with time alone, but not in a pause" {
  var talk = after([:start, :ask, :pause])
  talk.act(:resume, at(2h))
  talk.advance(at(2h + 45m))
  expect talk.next_text() == "war?"
  talk.advance(at(2h + 46m))
  expect talk.next_text() == "work?"
}

test "light questions that he passed over earlier come back for the close" {
  var talk = Interview(
    [about("play", :light, 10), about("songs", :light), about("work")],
    Journal.new(),
    Plan { minutes: 55, closing_minutes: 5 },
    at(0s),
  )
  for action in [Action.start, :pass, :ask] { talk.act(action, at(0s)) }
  expect talk.next_text() == "work?"
  talk.advance(at(50m))
  expect talk.next_text() == "play?"
}

test "he asks the question that he saw, even if it was about to change" {
  var talk = after([:start, :ask])
  talk.advance(at(45m))
  talk.act(:ask, at(45m + 50ms))
  expect Progress.of(talk.log).current()?.description?.title == "war?"
}

test "an action that can't be done says why" {
  expect after([:ask]) fails :not_started
  expect after([:start, :start]) fails :is_running
  expect after([:start, :pause, :mark_good_moment]) fails :is_paused
  expect after([:start, :ask, :decline_current, :decline_current]) fails :no_story
  expect after([
    :start,
    :ask,
    :ask,
    :ask,
    :ask,
    :ask,
    each(:ask, :pass, :decline_next),
  ]) fails :no_question
}

test "a declined subject is still listed after it has left the file" {
  log = journal_of([(0s, :declined([Subject("War")]))])
  talk = Interview([about("work"), about("school")], log, hour, at(0s))
  expect subject.names(talk.subjects()) == "school, War, work"
}

test "an open sitting keeps its plan, and its clock has kept running" {
  short = Plan { minutes: 20, closing_minutes: 5 }
  log = journal_of([(0s, :started(short))])
  talk = Interview([about("war", :difficult)], log, hour, at(16m))
  expect talk.plan == short and talk.position() == 16m and talk.on_screen is none
}

test "a sitting that hasn't started isn't in the last one's closing minutes" {
  log = journal_of([(0s, :started(hour)), (63m, :ended)])
  var talk = Interview(family_questions(), log, hour, at(24h))
  expect talk.position() == 0s and talk.next_text() == "school?"

  // A pass before the start belongs to this sitting's first part too.
  for action in [Action.pass, :start] { talk.act(action, at(24h)) }
  expect talk.next_text() == "work?"
}

test "a declined subject doesn't come back under a spelling that reads the same" {
  (typed, retyped) = each(
    ("the '60s", "the ‘60s"),
    ("Josef", "Josef\u{200b}"),
    ("Josef", "Josef\u{200e}"),
    ("Işık", "IŞIK"),
    ("J. R.", "J.R."),
  )
  later = Question { ..about(retyped), text: "And then?" }
  var talk = Interview([about(typed), later], Journal.new(), hour, at(0s))
  talk.act(:decline_next, at(0s))
  expect talk.next_text() == "nothing"
}

test "a question that she declined twice waits for the subjects that it had each time" {
  retagged = Question { ..about("army"), text: "WAR ?" }
  log = journal_of([
    (0s, :declined_next(about("war"))),
    (1s, :reopened(Subject("war"))),
    (2s, :declined_next(retagged)),
    (3s, :reopened(Subject("army"))),
  ])
  var talk = Interview([Question { ..about("history"), text: "war?" }], log, hour, at(1m))
  expect talk.next_text() == "war?"
  talk.act(:decline(Subject(each("war", "army"))), at(1m))
  expect talk.next_text() == "nothing"
}

test "an unfinished sitting takes no action until he has answered" {
  var talk = Interview(family_questions(), after([:start, :ask]).log, hour, at(1m))
  action: Action = each(:ask, :pass, :mark_good_moment, :decline_current, :pause, :end)
  expect talk.act(action, at(1m)) fails :awaits_answer
  talk.carry_on()
  talk.act(action, at(1m))
}

test "only a story of her own can be described" {
  describe = Action.describe(each(-1, 0, 1, 3), story_on("The flood"))
  expect after([:start, :ask, :mark_own_story, describe]) fails :not_her_own
}

test "a question is answered while any story's title has its words" {
  var talk = after([:start, :mark_own_story, :mark_own_story])
  for id in [1, 2] { talk.act(:describe(id, story_on("SCHOOL ?")), at(0s)) }
  talk.act(:describe(1, story_on("The cane")), at(50m - 1s))
  expect talk.next_text() == "work?"
  talk.act(:describe(2, story_on("The cane")), at(50m - 1s))
  expect talk.next_text() == "school?"
}

test "a story's present subjects are listed" {
  var talk = after([:start, :mark_own_story, :describe(1, story_on("The flood", ["rain"]))])
  talk.act(:describe(1, story_on("The flood", ["river", "WORK"])), at(0s))
  expect subject.names(talk.subjects()) == "Josef, play, river, school, songs, war, work"
}

test "a difficult story of her own is allowed in the closing minutes" {
  var talk = after([:start])
  talk.act(:mark_own_story, at(55m))
  talk.act(:describe(1, Description.of(about("war", :difficult))), at(56m))
  expect Progress.of(talk.log).current()?.description?.weight == :difficult
}

test "a description doesn't move the end of an unfinished sitting" {
  var first = after([:start])
  first.act(:mark_own_story, at(4m))
  first.act(:describe(1, story_on("The flood")), at(6m))
  expect first.position() == 6m

  var second = Interview(family_questions(), first.log, hour, at(24h))
  second.close_unfinished()
  expect second.log.entries.last()?.position == 4m
}

// Her story, whose id is 1, was untitled when she declined it.
const declined_untitled = [Action.start, :mark_own_story, :decline_current]

fn Interview.declined_line(self) -> Text {
  index.render(@log, Zone.new_utc()).cut_text("Declined  ").1?.cut('\n').0 else "none"
}

test "d closes the subjects that her story has then, and it covers nothing" {
  talk = after([
    :start,
    :mark_own_story,
    :describe(1, story_on("The mill", ["work"])),
    :describe(1, story_on("The cane", ["school", "Josef", "SCHOOL"])),
    :decline_current,
  ])
  expect subject.names(talk.declined_subjects()) == "Josef, school"
  expect talk.declined_line() == "school, Josef" and Progress.of(talk.log).told().is_empty()
}

test "a reopened subject is declined again only if it's taken off the story and put back" {
  var talk = after(declined_untitled)
  for (topic, declined) in [
    ("school", "school"),
    ("School", ""),
    ("work", "work"),
    ("SCHOOL", "school, work"),
  ] {
    talk.act(:describe(1, story_on("The cane", [topic])), at(0s))
    expect subject.names(talk.declined_subjects()) == declined
    talk.act(:reopen(Subject("school")), at(0s))
  }

  expect talk.declined_line() == "school, work"
}

test "a declined story with no topic closes each title that it's given" {
  var talk = after(declined_untitled)
  for title in ["The cane", "The ruler"] { talk.act(:describe(1, story_on(title)), at(0s)) }
  expect subject.names(talk.declined_subjects()) == "The cane, The ruler"
}

test "a question waits for a declined story that once had its words" {
  retold = Action.describe(1, story_on("school?", ["teachers"]))
  (first, second) = each((retold, Action.decline_current), (Action.decline_current, retold))
  var talk = after([:start, :mark_own_story, first, second, :describe(1, story_on("The cane"))])
  expect talk.next_text() == "work?"
  talk.act(:reopen(Subject("teachers")), at(0s))
  expect talk.next_text() == "school?"
}

fn Interview.went_back(self) -> Bool { @on_screen?.went_back == true }

test "going back takes back one pass at a time, latest first, and marks nothing" {
  var talk = after([:start, :pass, :pass])
  for text in ["work?", "school?"] {
    talk.act(:go_back, at(1m))
    expect talk.next_text() == text and talk.went_back()
  }

  expect talk.act(:go_back, at(1m)) fails :no_pass
  expect talk.next_text() == "school?" and talk.went_back()
  expect talk.passed.is_empty() and talk.log.entries.size == 1
}

// She's answering "school?", and he has passed over "war?", which is difficult and takes 5 minutes.
const passed_war = [Action.start, :ask, :pass]

test "going back skips a declined question, and can reach it once that's reopened" {
  var talk = after(passed_war + [:pass, :decline(Subject("work")), :go_back])
  expect talk.next_text() == "war?"
  expect talk.act(:go_back, at(0s)) fails :no_pass
  for action in [Action.reopen(Subject("work")), :go_back] { talk.act(action, at(0s)) }
  expect talk.next_text() == "work?" and talk.went_back()
}

test "going back skips a difficult question that's too late at the moment of the key" {
  var talk = after(passed_war)
  expect talk.act(:go_back, at(each(45m + 1us, 50m, 3h))) fails :no_pass
  talk.act(:go_back, at(45m))
  expect talk.next_text() == "war?"
}

test "a difficult question stops waiting when it would run into the closing minutes" {
  var talk = after(passed_war + [:go_back])
  talk.advance(at(45m))
  expect talk.next_text() == "war?"
  expect talk.act(:ask, at(50m)) fails :too_late
  talk.advance(at(45m + 1us))
  expect talk.next_text() == "work?" and not talk.went_back()
}

test "a question stops waiting when its subject is declined, by whatever means" {
  describe = Action.describe(2, story_on("The cane", ["Josef"]))
  refusal: List<Action> = each(
    [:decline_next],
    [:decline(Subject("Josef"))],
    [:mark_own_story, describe, :decline_current],
    [:mark_own_story, :decline_current, describe],
  )
  var talk = after(passed_war + [:go_back] + refusal)
  expect talk.next_text() == "work?" and not talk.went_back()
  for name in ["Josef", "war"] { talk.act(:reopen(Subject(name)), at(0s)) }
  expect not talk.went_back()
}

test "in the closing minutes, an earlier pass can be taken back, ahead of a light question" {
  var talk = after([:start, :pass])
  talk.act(:go_back, at(each(49m, 51m)))
  talk.advance(at(55m))
  expect talk.next_text() == "school?"
  talk.act(:ask, at(55m))
  expect talk.next_text() == "play?"
}

test "a question goes on waiting if Enter is refused in a pause" {
  var talk = after([:start, :pass, :pause, :go_back])
  expect talk.act(:ask, at(0s)) fails :is_paused
  expect talk.next_text() == "school?" and talk.went_back()
}

// He last saw "war?", and time has since put "work?" in its place.
fn after_unseen_change() -> Interview {
  var talk = after([:start, :ask])
  talk.advance(at(46m))
  expect talk.next_text() == "work?"
  talk
}

fn Interview.take_next(edit self) -> Text? {
  @act(:ask, @now)
  Progress.of(@log).current()?.description?.title
}

test "the keys turn to a new offer once it has been shown" {
  var talk = after_unseen_change()
  is_shown = each(false, true)
  if is_shown { talk.note_shown() }
  expect talk.take_next() == if is_shown { "work?" } else { "war?" }
}

test "n passes the question that he saw, and Enter then takes the next" {
  var talk = after_unseen_change()
  talk.act(:pass, at(46m))
  expect talk.passed.map(pass => pass.index) == [1] and talk.take_next() == "work?"
}

test "an action that leaves the offer alone doesn't turn the keys to one that time brought" {
  var talk = after([:start, :ask])
  if each(false, true) { talk.advance(at(46m)) }
  talk.act(each(:mark_good_moment, :mark_own_story, :decline(Subject("money"))), at(46m))
  expect talk.next_text() == "work?" and talk.take_next() == "war?"
}

test "an action that changes the offer, or rules out the question that he saw, does turn them" {
  var talk = after_unseen_change()
  (actions, taken): (List<Action>, Text) = each(
    ([:decline(Subject("Josef"))], "work?"),
    ([:mark_own_story, :describe(2, story_on("war?"))], "work?"),
    ([:decline(Subject("work"))], "play?"),
  )
  for action in actions { talk.act(action, at(46m)) }
  expect talk.take_next() == taken
}
