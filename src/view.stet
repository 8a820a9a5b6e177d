// What the screen shows, and what each key does.
import extra/term_ui as ui
import extra/tui { Run, Style }
import ./app { App }
import ./catch_up
import ./coverage_chart
import ./index { timestamp }
import ./journal { StoryId }
import ./panels { accent, quiet }
import ./progress { Progress, Story }
import ./question { Question }
import ./story_form { Form }
import ./subject

const tick = 250ms

const subject_columns = [
  ui.TableColumn { title: "So far", width: :fixed(12) },
  ui.TableColumn { title: "Subject" },
]

const story_columns = [
  ui.TableColumn { title: "Sitting", width: :fixed(8) },
  ui.TableColumn { title: "Time", width: :fixed(10) },
  ui.TableColumn { title: "Her own story" },
  ui.TableColumn { title: "", width: :fixed(9) },
]

// This runs several times for each key or tick, so the state changes only inside a handler.
pub fn show(edit state: App, now: Moment) {
  if ui.every("clock", tick) { state.talk.advance(now) }

  // The question waits for the keys that he typed on waking, so that none of them can answer it.
  if state.must_ask(now) and catch_up.is_done("lull") { state.talk.await_answer() }
  ui.intercept_keys(event => take_event(edit state, event, now))
  watch_for_offer(edit state)

  so_far = Progress.of(state.talk.log)
  ui.column(height: :fill, padding: (1, 0), () => {
    if not state.talk.awaits_answer { panels.clock(state.talk, so_far) }
    if state.save_problem is some(problem) {
      ui.label("Not saved, still trying: {problem}", style: Style { color: :red, bold: true })
    }

    // The latest come first, since a long line is cut off.
    if not state.index_copies.is_empty() {
      names = state.index_copies.reversed().join(", ")
      ui.label("Edited index kept as {names}", style: Style { color: :yellow })
    }

    if state.talk.awaits_answer {
      unfinished_page(state)

      // Widgets that aren't drawn lose their focus and their cursors.
      ui.column(height: :fixed(0), () => open_page(edit state, so_far, now))
    } else {
      missing_subjects_warning(state)
      open_page(edit state, so_far, now)
    }
  })
}

// Enter, x and n turn to an offer that time brought once it has been drawn, and the keys that he
// typed before then have had their turn.
fn watch_for_offer(edit state: App) {
  if state.talk.is_on_offer() or state.talk.awaits_answer or state.page is not :prompts { return }
  name = if state.talk.offer is some(offer) { "offer {offer.index}" } else { "no offer" }
  if catch_up.is_done(name) { state.talk.note_shown() }
}

fn open_page(edit state: App, so_far: Progress, now: Moment) {
  match state.page {
    :prompts => prompts_page(state, so_far)
    :subjects(selected) => subjects_page(edit state, so_far, selected, now)
    :stories(selected) => stories_page(edit state, so_far, selected)
    :form(story, typed) => form_page(edit state, so_far, story, typed, now)
    :confirm_end => confirm_end_page(edit state, now)
  }
}

// Every key and paste comes here first. Returns false to leave it to the page that's open.
fn take_event(edit state: App, event: tui.Event, now: Moment) -> Bool {
  // These are term_ui's own, to quit, suspend and redraw.
  is_for_terminal = event is :key(:char('c' | 'z' | 'l'), :ctrl)
  if state.must_ask(now) { return not is_for_terminal }

  state.last_key_at = now
  if is_for_terminal { return false }
  stroke = tui.Keystroke.from_event(event) else return state.talk.awaits_answer
  if stroke.mods.has_alt {
    take_option_key(edit state, stroke, now)
  } else {
    take_key(edit state, stroke, now)
  }
}

// Option with a key can't be told from Esc and a quick second key. It's taken as Option in the
// form, and as two keys elsewhere. Returns false to leave the key to the form's field.
fn take_option_key(edit state: App, stroke: tui.Keystroke, now: Moment) -> Bool {
  if not state.talk.awaits_answer {
    if state.page is :form(_, _) { return stroke.key is not :backspace }
    state.page = :prompts
  }

  match (stroke.key, stroke.mods) {
    (:char('c'), :ctrl_alt) => {
      state.is_interrupted = true
      ui.quit()
    }
    (key, :ctrl_alt) => _ = take_key(edit state, tui.Keystroke { key, mods: :ctrl }, now)
    (key, :alt) => _ = take_key(edit state, tui.Keystroke { key }, now)
    else => {}
  }

  true
}

// Handles every key that can follow an Esc. Returns false to leave a key to the page that's open.
fn take_key(edit state: App, stroke: tui.Keystroke, now: Moment) -> Bool {
  // He isn't looking at the keyboard, so Caps Lock mustn't lose a mark.
  key = if stroke.key is :char(c) { tui.Key.char(c.lower_ascii()) } else { stroke.key }
  is_plain = stroke.mods is :plain
  if state.talk.awaits_answer {
    if is_plain { answer_key(edit state, key) }
    return true
  }

  // She keeps talking whichever page is open, so these two work on all of them.
  is_typing = state.page is :form(_, _)
  match (key, stroke.mods, is_typing) {
    (:char('g'), :ctrl, _) | (:char(' '), :plain, false) => state.act(:mark_good_moment, now)
    (:char('p'), :ctrl, _) | (:char('p'), :plain, false) =>
      state.act(if state.talk.log.recorder is :paused { :resume } else { :pause }, now)
    else => return is_plain and state.page is :prompts and prompts_key(edit state, key, now)
  }

  true
}

fn unfinished_page(state: App) {
  (heading, last_mark) = state.unfinished_sitting()
  ui.column(height: :fill, padding: (2, 1), () => {
    ui.text("{heading}, wasn't ended.")
    ui.text("Its last mark is at {timestamp(last_mark)} on the recording.")
    ui.text("Is the recorder still on that recording?", style: Style { bold: true })
  })

  help([("c", "yes, carry on"), ("e", "no, end that sitting"), ("q", "quit and ask next time")])
}

fn answer_key(edit state: App, key: tui.Key) {
  match key {
    :char('c') => state.carry_on()
    :char('e') => state.close_unfinished()
    :char('q') => ui.quit()
    else => {}
  }
}

fn prompts_page(state: App, so_far: Progress) {
  is_off = state.talk.log.recorder is :off
  ui.column(padding: (2, 1), () => panels.current_story(state.talk, so_far))
  panels.next_question(state.talk)

  // The chart gets only the room that the questions leave.
  ui.with_size((_, rows) => {
    if rows >= coverage_chart.rows {
      ui.column(padding: (2, 0), () => coverage_chart.show(state.talk, so_far))
    }
  })

  untitled_reminder(so_far)
  notice(state)
  help([
    ("Enter", if is_off { "start" } else { "ask next" }),
    ("n", "another"),
    ("b", "go back"),
    ("d", "she declines this"),
    ("x", "she declines next"),
  ])
  help([
    ("Space", "good moment"),
    pause_help(state),
    ("o", "her story"),
    ("t", "stories"),
    ("s", "subjects"),
    ("q", "finish"),
  ])
}

fn prompts_key(edit state: App, key: tui.Key, now: Moment) -> Bool {
  is_off = state.talk.log.recorder is :off
  match key {
    :enter => state.act(if is_off { :start } else { :ask }, now)
    :char('n') => state.act(:pass, now)
    :char('b') => state.act(:go_back, now)
    :char('o') => state.act(:mark_own_story, now)
    :char('d') => state.act(:decline_current, now)
    :char('x') => state.act(:decline_next, now)
    :char('s') => state.page = :subjects(0)
    :char('t') => state.page = :stories(max(Progress.of(state.talk.log).own_stories().size - 1, 0))
    :char('q') => if is_off { ui.quit() } else { state.page = :confirm_end }
    else => return false
  }

  true
}

fn subjects_page(edit state: App, so_far: Progress, selected: Size, now: Moment) {
  subjects = state.talk.subjects()
  stories = so_far.stories_by_subject()
  row = ui.table_list("subjects", subject_columns, subjects.size, selected, (index, column) => {
    topic = subjects[index]
    if column == 1 {
      ui.label(topic.name)
    } else if state.talk.log.is_declined(topic) {
      ui.label("declined", style: Style { color: :magenta })
    } else if stories.get(topic.key()) is some(count) {
      ui.label(count.with_noun("story", "stories"), style: Style { color: :green })
    } else {
      ui.label("not yet", style: quiet)
    }
  })

  state.page = :subjects(row)

  chosen = subjects[row]
  is_declined = state.talk.log.is_declined(chosen)
  notice(state)
  help([
    ("↑↓", "choose"),
    if is_declined { ("r", "reopen") } else { ("d", "decline") },
    ("Esc", "back"),
  ])
  help([("Space", "good moment"), pause_help(state)])

  // These are two keys and not a toggle, so that a second d can't reopen the subject.
  if not is_declined and is_typed('d') { state.act(:decline(chosen), now) }
  if is_declined and is_typed('r') { state.act(:reopen(chosen), now) }
  if ui.is_pressed(:escape) or is_typed('s') or is_typed('q') { state.page = :prompts }
}

fn stories_page(edit state: App, so_far: Progress, selected: Size) {
  ids = so_far.own_stories()
  if ids.is_empty() {
    ui.column(height: :fill, padding: (2, 1), () => ui.text("No story of her own is marked yet."))
  } else {
    row = ui.table_list("stories", story_columns, ids.size, selected, (index, column) => {
      story_cell(so_far.story(ids[index]), column)
    })

    state.page = :stories(row)
    if ui.is_pressed(:enter) { state.open_form(ids[row]) }
  }

  notice(state)
  help([("↑↓", "choose"), ("Enter", "describe"), ("Esc", "back")])
  help([("Space", "good moment"), pause_help(state)])

  if ui.is_pressed(:escape) { state.page = :prompts }
}

fn story_cell(story: Story, column: Size) {
  match column {
    0 => ui.label("{story.sitting}")
    1 => ui.label(timestamp(story.start))
    2 => ui.label(story.title())
    else =>
      ui.label(if story.is_declined { "declined" } else { "" }, style: Style { color: :magenta })
  }
}

fn form_page(edit state: App, so_far: Progress, id: StoryId, take form: Form, now: Moment) {
  ui.intercept_keys(event => choose_question(edit form, event))

  story = so_far.story(id)
  heading = "Her story at {timestamp(story.start)} in sitting {story.sitting}"
  var is_entered = false
  ui.column(height: :fill, padding: (2, 0), () => {
    ui.label(heading, style: Style { bold: true })
    is_entered = form_fields(edit form, state.talk.questions)
    for place, listed in form.matches {
      is_selected = form.selected == place
      pointer = if is_selected { "›" } else { " " }
      ui.label("{pointer} {listed.text}", style: Style { reverse: is_selected })
    }
  })

  notice(state)
  help([
    ("Enter", if form.selected is none { "save" } else { "fill in" }),
    ("Esc", "discard"),
    ("Tab/Shift-Tab", "field"),
    ("↑↓", "choose a question"),
  ])
  help([("Ctrl-G", "good moment"), ("Ctrl-P", pause_help(state).1)])

  state.page = :form(id, form)
  if is_entered and form.selected is some(place) {
    state.page = :form(id, Form.of_question(form.matches[place], state.talk.questions))
  } else if is_entered {
    state.save_description(id, form, now)
  }

  if ui.is_pressed(:escape) { (state.page, state.notice) = (:prompts, none) }
}

// Returns true if it took the key. If he goes on typing, he hasn't chosen a question, and Enter
// mustn't fill in the form over what he typed.
fn choose_question(edit form: Form, event: tui.Event) -> Bool {
  match event {
    :key(:down, _) => form.select_next()
    :key(:up, _) => form.select_previous()
    :key(:enter, _) => {}
    else => form.selected = none
  }

  event is :key(:down | :up, _)
}

// Returns true if he pressed Enter in any of them.
fn form_fields(edit form: Form, questions: [Question]) -> Bool {
  var title = copy form.title
  entered = [
    field("Title", edit title, ""),
    field("Years", edit form.years, "such as 1961 or 1955-1958"),
    field("Topics", edit form.topics, "with ; or , between them"),
    field("People", edit form.people, "with ; or , between them"),
    field("Weight", edit form.weight, "medium, unless you type light or difficult"),
  ]

  ui.autofocus("Title")
  if title != form.title { form.set_title(title, questions) }
  entered.has(true)
}

fn field(name: Str, edit typed: Text, hint: Str) -> Bool {
  var is_entered = false
  ui.row(() => {
    ui.label(name, style: if ui.has_focus(name) { accent } else { quiet }, width: :fixed(8))
    is_entered = ui.text_input(name, edit typed, placeholder: hint)
  })

  is_entered
}

fn confirm_end_page(edit state: App, now: Moment) {
  ui.column(height: :fill, padding: (2, 1), () => {
    ui.text("End this sitting?", style: Style { bold: true })
    ui.text("Press y as you stop the recorder.")
  })

  notice(state)
  help([("y", "end"), ("Esc", "carry on"), ("Space", "good moment"), pause_help(state)])

  if ui.is_pressed(:escape) or is_typed('n') { state.page = :prompts }
  if is_typed('y') {
    state.act(:end, now)
    ui.quit()
  }
}

// Caps Lock makes no difference.
fn is_typed(letter: u8) -> Bool {
  ui.is_pressed(:char(Char(letter))) or ui.is_pressed(:char(Char(letter.upper_ascii())))
}

// It wraps, since each name matters.
fn missing_subjects_warning(state: App) {
  if state.missing_subjects.is_empty() { return }
  names = subject.names(state.missing_subjects)
  ui.text("Declined, but no question has these tags now: {names}", style: Style { color: :red })
}

fn untitled_reminder(so_far: Progress) {
  untitled = so_far.untitled()
  if untitled.is_empty() { return }
  ui.label("{untitled.size.with_noun("story is", "stories are")} still untitled.", style: quiet)
  if untitled.any(story => story.is_declined) {
    ui.label(
      "She declined an untitled story: nothing is closed until you describe it.",
      style: Style { color: :red },
    )
  }
}

fn notice(state: App) {
  shown = state.notice else return ui.label("")
  ui.label(shown.text, style: Style { color: if shown.is_warning { :red } else { :yellow } })
}

fn pause_help(state: App) -> (Str, Str) {
  ("p", if state.talk.log.recorder is :paused { "resume" } else { "pause" })
}

fn help(keys: [(Str, Str)]) {
  var runs = List<Run>()
  for (key, meaning) in keys {
    if not runs.is_empty() { runs.push(Run { text: "  " }) }
    runs.push(Run { text: key, style: accent })
    runs.push(Run { text: " {meaning}", style: quiet })
  }

  ui.styled_text(runs)
}
