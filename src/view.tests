// A Session runs the view with no terminal.
import zone { Zone }
import ./description { Description }
import ./helpers { at, dated, family_questions, hour, journal_of, story_on }
import ./interview { Interview }
import ./journal { Journal }
import ./question { Question }
import ./screen_helpers {
  ctrl_g, ctrl_p, down, left, nothing_closed, recorder_question, shift_tab, single_spaced, up,
  went_back,
}
import ./subject { Subject }

type Desk {
  state: App,
  session: ui.Session,
  saves: SaveStatus = SaveStatus {},
  time: Duration = 0s,
}

fn Desk.new(size: (Int, Int) = (80, 24), take log: Journal = Journal.new()) -> Desk {
  talk = Interview(family_questions(), log, hour, at(0s))
  Desk { state: App(talk, Zone.new_utc()), session: ui.Session.new(size) }
}

fn Desk.render(edit self) -> tui.Frame {
  @session.render((edit provider) => with ui.View = edit provider {
    show(edit @state, @saves, at(@time))
  })
}

// Types the keys, and returns the text on the screen.
fn Desk.press(edit self, keys: Str) -> Text {
  @session.send_keys(keys)
  @render().text()
}

// Gives the screen's short timers their turns, and leaves the interview's clock where it is.
fn Desk.settle(edit self) -> Text {
  for _ in 0..2 {
    _ = @render()
    @session.advance(25ms)
  }

  @press("")
}

fn Desk.wait(edit self, time: Duration) -> Text {
  @time += time
  @session.advance(time)
  @settle()
}

// She's answering "school?", and "war?" is next.
fn first_story() -> Desk {
  var desk = Desk()
  _ = desk.press("\r\r")
  desk
}

fn offers(screen: Str, text: Str) -> Bool { screen.contains("│ {text}") }

test "the clock waits for Enter, and then times the sitting and the story" {
  var desk = Desk()
  expect desk.wait(5m).contains("Press Enter as you start the recorder.")
  expect desk.press("\r").contains("Recording 0:00:00")
  expect offers(desk.wait(1m), "school?")
  expect offers(desk.press("\r"), "war?")
  screen = desk.wait(75s)
  expect screen.contains("Recording 0:02:15") and screen.contains("Now 0:01:15 of about 5 min")
  expect desk.press(" ").contains("Good moment at 0:02:15")
}

test "a pause stops both clocks" {
  var desk = first_story()
  _ = desk.press("p")
  expect desk.wait(20m).contains("PAUSED at 0:00:00")
  expect desk.press(" ").contains("Nothing was marked. The recording is paused.")
  _ = desk.press("p")
  screen = desk.wait(3s)
  expect screen.contains("Recording 0:00:03") and screen.contains("Now 0:00:03")
}

test "with no key pressed, the suggestion gets lighter toward the end" {
  var desk = first_story()
  expect offers(desk.wait(46m), "work?")
  screen = desk.wait(4m)
  expect offers(screen, "play?") and screen.contains("Closing · 10 min left")
  expect desk.wait(13m).contains("Closing · 3 min over")
}

test "Enter doesn't take a difficult question if the laptop has slept into the closing minutes" {
  var desk = first_story()

  // The screen's timer stands still in a sleep, so the key can come before the next tick.
  desk.time += 55m
  screen = desk.press("\r")
  expect Progress.of(desk.state.talk.log).current()?.description?.title == "school?"
  expect screen.contains("Nothing was marked. The closing minutes have begun.")
  expect offers(desk.wait(tick), "play?")
}

test "d declines the story and x the suggestion, with or without Caps Lock" {
  var desk = first_story()
  expect desk.press(each("x", "X")).contains("Won't suggest again: war, Josef")
  expect desk.press(each("d", "D")).contains("Won't suggest again: school")
  expect offers(desk.press("n"), "songs?")
  expect desk.press("xx").contains("Nothing is left to offer")
}

test "the screen lists the subjects that are covered and declined" {
  var desk = first_story()
  screen = desk.press("\rd\r")
  expect screen.contains("Covered   work, school") and screen.contains("Declined  Josef, war")
}

test "the list of subjects reopens the one that he chooses" {
  var desk = first_story()
  _ = desk.press("\rd")
  expect offers(desk.wait(50m), "songs?")
  listed = single_spaced(desk.press("s"))
  expect listed.contains("declined Josef not yet play 1 story school not yet songs declined war")
  expect not desk.press("d\r").contains("Reopened")
  expect desk.press("r").contains("Reopened: Josef")
  screen = desk.press("\x1b")
  expect offers(screen, "play?") and screen.contains("Declined  war")
}

test "a subject can be declined before the recording starts" {
  var desk = Desk()
  expect desk.press("s{down}{down}d").contains("Won't suggest again: school")
  expect offers(desk.press("s"), "work?")
}

test "a stray q doesn't end the sitting, or get in the way of a mark" {
  var desk = first_story()
  expect desk.press("q\r ").contains("Good moment at")
  expect offers(desk.press("\x1b"), "war?") and not desk.session.has_quit()
  _ = desk.press("qy")
  expect desk.session.has_quit() and desk.state.talk.log.recorder is :off
}

test "a pause and a good moment are marked whichever page is open" {
  var desk = first_story()
  _ = desk.press(each("", "s", "q", "t", "ot"))
  _ = desk.wait(1m)
  expect desk.press(each("p", "P")).contains("PAUSED at 0:01:00")
  _ = desk.wait(5m)
  _ = desk.press("p")
  _ = desk.wait(2s)
  expect desk.press(" ").contains("Good moment at 0:01:02")
}

test "a short screen drops the chart, and keeps both questions" {
  var desk = Desk((50, 16))
  screen = desk.press("\r\r")
  expect screen.contains("school?") and offers(screen, "war?") and not screen.contains("▄")
}

test "a screen of any size can be drawn" (columns: u8, rows: u8) {
  var desk = Desk((Int(columns), Int(rows)))
  for keys in ["", "\r\r x", "s", "st", "\x1bot", "\ro{down}", "\x1b", "q"] { _ = desk.press(keys) }
}

table Keystroke   | keys: Str {
  ask             | "\r"
  pass            | "n"
  go_back         | "b"
  mark            | " "
  decline_current | "d"
  decline_next    | "x"
  pause           | "p"
  reopen_josef    | "srs"  // He's first in the list.
}

// The names in `family_questions`, each of which is a question's text and its topic.
const topics: List<Text> = ["school", "war", "work", "play", "songs"]

fn names_on(topic: Str) -> List<Text> {
  if topic is "war" | "play" { [topic, "Josef"] } else { [topic] }
}

// The model knows only what the screen has shown and what he has typed.
test "whatever he types, the screen keeps the spec's three promises" (
  steps: List<(u8, Keystroke)>,
) {
  var desk = Desk(), tape = 0, is_paused = false, declined = Set<Text>()
  var story: Text? = none
  _ = desk.press("\r")
  for (wait, stroke) in steps.first_items(30) {
    seconds = Int(wait) * 7
    if not is_paused { tape += seconds }
    before = desk.wait(1s * seconds)
    offered = topics.first_where(topic => offers(before, "{topic}?"))
    if offered is some(topic) {
      expect not names_on(topic).any(name => declined.has(name))
      expect topic != "war" or tape < 50 * 60
    }

    marks = copy desk.state.talk.log.entries
    after = desk.press(stroke.keys)
    match stroke {
      :ask => if not is_paused and offered is some(topic) {
        story = topic
        expect Progress.of(desk.state.talk.log).current()?.description?.title == "{topic}?"
      }
      :pass | :go_back => expect desk.state.talk.log.entries == marks
      :mark => {
        time = "{tape / 3600}:{(tape % 3600 / 60).zero_pad(2)}:{(tape % 60).zero_pad(2)}"
        expect after.contains("Good moment at {time}") == not is_paused
      }
      :decline_current => if story.take() is some(topic) { declined.extend(names_on(topic)) }
      :decline_next => if offered is some(topic) { declined.extend(names_on(topic)) }
      :pause => is_paused = not is_paused
      :reopen_josef => _ = declined.swap_remove("Josef")
    }
  }
}

// Both questions have this many words, and the last one of each is different.
fn desk_with_long_questions(size: (Int, Int), words: Size) -> Desk {
  questions = [(1950, "first?"), (1960, "second?")].map(((year, ending)) => Question {
    ..dated(year, year),
    text: "word ".repeat(words) + ending,
  })

  Desk {
    state: App(Interview(questions, Journal.new(), hour, at(0s)), Zone.new_utc()),
    session: ui.Session.new(size),
  }
}

test "the chart doesn't cut off a long question" {
  var desk = desk_with_long_questions((80, 24), 65)
  screen = desk.press("\r\r")
  expect screen.contains("first?") and screen.contains("second?")
}

test "at any size, the chart is drawn only beside two whole questions" {
  var desk = desk_with_long_questions((each(30, 80, 200), each(8..40)), each(0, 20, 45, 100))
  screen = desk.press("\r\r")
  if screen.contains("▄") or screen.contains("▾") {
    expect screen.contains("first?") and screen.contains("second?")
  }
}

test "long questions don't push a confirmation or a warning off the screen" {
  var desk = desk_with_long_questions((each(40, 80), each(12..30)), each(0, 45, 300))
  desk.saves.problem = "the disk is full"
  screen = desk.press("\r\r ")
  expect screen.contains("Good moment at") and screen.contains("Not saved")
}

test "the warning about missing subjects stays until his next mark" {
  var desk = Desk(log: journal_of([
    (0s, :declined([Subject("money"), Subject("WAR"), Subject("Anna"), Subject("Mum")])),
    (0s, :reopened(Subject("Mum"))),
  ]))

  // None of these makes a mark.
  for keys in ["", "n", "b", " ", "d", "s", "s"] {
    _ = desk.press(keys)
    expect desk.wait(1m).contains("no question has these tags now: Anna, money\n")
  }

  expect not desk.press(each("\r", "x", "sr")).contains("no question has")
}

test "the warning names every missing subject, even if that takes several lines" {
  gone = List.filled_by(each(1, 20, 60), number => Subject("Cousin{number}."))
  var desk = Desk(log: journal_of([(0s, :declined(gone))]))
  screen = desk.press("")
  expect gone.all(cousin => screen.contains(cousin.name)) and offers(screen, "school?")
}

// The second sitting was left open, and "money" isn't in the file.
fn unfinished_sitting() -> Desk {
  Desk(log: journal_of([
    (-72h, :started(hour)),
    (-71h, :ended),
    (-48h, :started(hour)),
    (-48h + 7m, :declined([Subject("money")])),
  ]))
}

test "an unfinished sitting is asked about first, and no other key changes that page" {
  var desk = unfinished_sitting()
  asking = desk.press("")
  expect asking.contains("Sitting 2, 1969-12-30 00:00 UTC") and asking.contains("at 0:07:00")
  expect not (asking.contains("money") or asking.contains("Next") or asking.contains("48:00:00"))

  key = each(1..128)
  if "cCeEqQ\x03".has(u8(key)) { return }
  expect desk.press("{Char(u8(key))}") == asking and not desk.session.has_quit()
  expect desk.state.talk.log.entries.size == 4 and desk.state.notice is none
}

test "the warning about missing subjects shows after either answer" {
  var desk = unfinished_sitting()
  expect desk.press(each("c", "C", "e", "E")).contains("no question has these tags now: money")
  expect not desk.press("\r").contains("no question has")
}

test "o marks a story only on the main page, and only while recording" {
  var desk = Desk()
  expect desk.press("o").contains("Nothing was marked. The sitting hasn't started yet.")
  expect not desk.press(each("\rsos", "\rqon")).contains("untitled")
  expect desk.press("oO").contains("2 stories are still untitled.")
}

test "long questions don't push the warning about a declined, untitled story off the screen" {
  var desk = desk_with_long_questions((80, each(12..30)), each(0, 300))
  expect desk.press("\rod\r").contains(nothing_closed)
}

test "t lists her own stories from every sitting, with the latest selected" {
  var desk = Desk(log: journal_of([
    (-72h, :started(hour)),
    (-72h + 4m, :own_story),
    (-72h + 4m, :described(1, story_on("The flood"), [])),
    (-72h + 5m, :asked(dated(1950, 1951))),
    (-71h, :ended),
    (-48h, :started(hour)),
    (-48h + 9m, :own_story),
    (-48h + 9m, :refused([])),
    (-47h, :ended),
  ]))
  expect single_spaced(desk.press(each("t", "\rT", "\rpt")))
    .contains("1 0:04:00 The flood 2 0:09:00 (untitled) declined")
  expect ui.highlighted_text(desk.render()).contains("0:09:00")
  expect desk.press("\x1b").contains("Next")
}

test "with no story of her own, t says so, and Enter does nothing there" {
  var desk = first_story()
  expect desk.press("t\r").contains("No story of her own is marked yet.")
  expect offers(desk.press("\x1b"), "war?")
}

// She's telling a story of her own, and its form is open.
fn in_form() -> Desk {
  var desk = first_story()
  _ = desk.press("ot\r")
  desk
}

fn Desk.description(self) -> Description? { Progress.of(@state.talk.log).story(2).description }

test "Tab and Shift-Tab move among the fields, and Enter saves from any of them" {
  var desk = in_form()
  _ = desk.press("The flood\t\tthe river\tFather\tLight{shift_tab.repeat(3)}1950")
  screen = desk.press("\t".repeat(each(0..5)) + "\r")
  expect screen.contains("1950 · the river · Father") and not screen.contains("untitled")
  expect single_spaced(desk.press("t\r!"))
    .contains("Title The flood! Years 1950 Topics the river People Father Weight light")
  expect desk.press("\x1b").contains("Next") and desk.description()?.title == "The flood"
}

test "Ctrl-G and Ctrl-P work whichever page is open" {
  var desk = first_story()
  _ = desk.press(each("", "s", "q", "t", "oot", "ot\r", "ot\r\t"))
  _ = desk.wait(1m)
  expect desk.press(ctrl_p).contains("PAUSED at 0:01:00")
  expect desk.press(ctrl_p + ctrl_g).contains("Good moment at 0:01:00")
}

test "Ctrl-G and Ctrl-P leave the field, the cursor and the selection where they were" {
  var desk = in_form()
  _ = desk.press("song{down}{ctrl_g}{ctrl_p}")
  _ = desk.wait(1m)
  _ = desk.press("\r\t190{left}{ctrl_p}{ctrl_g}5\r")
  expect desk.description().map(story => story.tags()) == ["1950", "songs"]
}

test "answered and declined questions are listed too, and choosing one saves nothing" {
  var desk = first_story()
  screen = desk.press("oxt\r?")
  expect topics.all(topic => screen.contains("{topic}?"))
  expect single_spaced(desk.press("{down}{down}\r")).contains("Title war? Years 1944-1945")
  expect desk.description() is none
}

test "Enter saves what he typed if he has moved on from a selected question" {
  var desk = in_form()
  (keys, title) = each((up, "wor"), ("\t", "wor"), ("k", "work"))
  _ = desk.press("wor{down}{keys}\r")
  expect desk.description() == story_on(title)
}

test "nothing that he types or pastes in the form marks anything" (picks: List<u8>, pasted: Text) {
  var desk = in_form()
  before = copy desk.state.talk.log.entries
  others = ["\t", shift_tab, up, down, left, "\x7f"]
  for pick in picks {
    _ = desk.press(
      if pick < 200 { "{Char(' ' + pick % 95)}" } else { others[Int(pick) % others.size] }
    )
  }

  desk.session.send_event(:paste(pasted + "\r d"))
  _ = desk.press("pond and old quarry box\x1b")
  expect desk.state.talk.log.entries == before and not desk.session.has_quit()
}

test "the clock and a mistake stay in sight in the form, even on a short screen" {
  var desk = Desk((80, each(8..25)))
  _ = desk.press("\rot\r?\t53\r")
  screen = desk.wait(5s)
  expect screen.contains("Recording 0:00:05") and screen.contains("1952-1960, or be blank.")
}

test "b goes back before the start, while recording and in a pause, with or without Caps Lock" {
  var desk = Desk()
  expect offers(desk.press(each("", "\r", "\rp") + "n"), "work?")
  screen = desk.press(each("b", "B"))
  expect offers(screen, "school?") and offers(screen, went_back)

  again = desk.press("b")
  expect again.lines().any(line => line.trim() == "Nothing to go back to.")
  expect offers(again, "school?") and offers(again, went_back)
}

test "a light question in the closing minutes says that he went back to it" {
  var desk = first_story()
  expect offers(desk.wait(50m), "Something light to end on.")
  screen = desk.press("nb")
  expect offers(screen, "play?") and offers(screen, went_back)
}

test "b is only text in the form, and does nothing on the other pages" {
  var desk = first_story()
  (keys, is_form) = each(("s", false), ("t", false), ("q", false), ("ot\r", true))
  before = desk.press("on" + keys)
  after = desk.press("b")
  expect if is_form { after.contains("Title   b\n") } else { after == before }
  expect not desk.press("\x1b").contains(went_back)
  expect desk.press("b").contains(went_back)
}

test "the main page's keys fit on two lines of 80 columns" {
  var desk = Desk()
  lines = desk.press(each("", "\r", "\rp")).trim_end().lines().last_items(2).map(single_spaced)
  expect lines[0].starts_with("Enter")
  expect lines[0].ends_with("n another b go back d she declines this x she declines next")
  expect lines[1].starts_with("Space") and lines[1].ends_with("q finish")
}

test "after a sleep of three hours, no key does anything until he has been asked" {
  var desk = first_story()
  _ = desk.press(each("", "p", "s", "q", "ot\rThe"))
  (marks, page) = (copy desk.state.talk.log.entries, copy desk.state.page)

  // The screen's timers stand still in a sleep.
  desk.time += 3h
  _ = desk.press(each("\r", "x", "d", "y", "e", "ee", "q", "c ", ctrl_p, "\x1b"))
  expect desk.settle().contains(recorder_question) and not desk.session.has_quit()
  expect desk.state.talk.log.entries == marks and desk.state.page == page
}

test "any key or paste starts the three hours again, and they don't run between sittings" {
  var desk = Desk()
  expect not desk.wait(168h).contains(recorder_question)
  _ = desk.press("\r")
  _ = desk.wait(2h)
  desk.session.send_event(each(:key(:char('z'), :plain), :key(:left, :plain), :paste("z")))
  _ = desk.render()
  expect not desk.wait(3h - 1s).contains(recorder_question)
  expect desk.wait(1s).contains(recorder_question)
  _ = desk.press("c")
  expect not desk.wait(3h - 1s).contains(recorder_question)
  expect desk.wait(1s).contains(recorder_question)
}

test "after c, a long list is scrolled as he left it" {
  var desk = first_story()
  before = desk.press("o".repeat(40) + "pt" + up.repeat(each(0, 5, 30)))
  selected = copy desk.state.page
  expect not desk.wait(3h).contains("Her own story") and desk.render().cursor is none
  expect desk.press("c") == before and desk.state.page == selected
}

test "after a lull, e forgets the form, the passes and the last notice, as a restart does" {
  var desk = Desk(log: journal_of([(0s, :declined([Subject("money")]))]))
  _ = desk.press("\rnnbo t\rThe")
  expect not desk.wait(3h).contains("The") and desk.render().cursor is none
  var restarted = Desk(log: desk.state.talk.log)
  expect desk.press("e") == restarted.press("e")
  expect desk.press("b") == restarted.press("b")
}
