// What the screen shows. The keys are in keys.stet.
import extra/term_ui as ui
import extra/tui { Run, Style }
import ./app { App, Page }
import ./catch_up
import ./coverage_chart
import ./index { timestamp }
import ./journal { StoryId }
import ./keys
import ./panels { accent, quiet }
import ./progress { Progress, Story }
import ./question { Question }
import ./saver { SaveStatus }
import ./story_form { Form }
import ./subject { Subject }

const tick = 250ms

const subject_columns = [
  ui.TableColumn { title: "So far", width: :fixed(12) },
  ui.TableColumn { title: "Subject" },
]

const story_columns = [
  ui.TableColumn { title: "Sitting", width: :fixed(8) },
  ui.TableColumn { title: "Time", width: :fixed(10) },
  ui.TableColumn { title: "Her own story" },
  ui.TableColumn { title: "", width: :fixed(9) },
]

// This runs several times for each key or tick, so the state changes only inside a handler.
pub fn show(edit state: App, saves: SaveStatus, now: Moment) {
  if ui.every("clock", tick) { state.talk.advance(now) }

  // The question waits for the keys that he typed on waking, so that none of them can answer it.
  if state.must_ask(now) and catch_up.is_done("lull") { state.talk.await_answer() }
  ui.intercept_keys(event => keys.handle(edit state, event, now))
  watch_for_offer(edit state)

  so_far = Progress.of(state.talk.log)
  ui.column(height: :fill, padding: (1, 0), () => {
    if state.shown_page() is :unfinished {
      save_warnings(saves)
      draw_page(edit state, :unfinished, so_far)

      // His own page is drawn with no height, or its widgets would lose their focus and cursors.
      ui.column(height: :fixed(0), () => draw_page(edit state, state.page, so_far))
    } else {
      panels.clock(state.talk, so_far)
      save_warnings(saves)
      missing_subjects_warning(state)
      draw_page(edit state, state.page, so_far)
    }
  })
}

// Enter, x and n turn to an offer that time brought once it has been drawn, and the keys that he
// typed before then have had their turn.
fn watch_for_offer(edit state: App) {
  if state.talk.keys_match_screen() or state.shown_page() is not :prompts { return }
  name = if state.talk.on_screen is some(offer) { "offer {offer.index}" } else { "no offer" }
  if catch_up.is_done(name) { state.talk.note_shown() }
}

// A page changes only what its widgets hold: the selected row, or the text in the form.
fn draw_page(edit state: App, take page: Page, so_far: Progress) {
  match take page {
    :prompts => prompts_page(state, so_far)
    :subjects(listed, selected) => subjects_page(edit state, so_far, listed, selected)
    :stories(selected) => stories_page(edit state, so_far, selected)
    :form(story, typed) => form_page(edit state, so_far, story, typed)
    :confirm_end => confirm_end_page(state)
    :unfinished => unfinished_page(state)
  }
}

fn unfinished_page(state: App) {
  (heading, last_mark) = state.unfinished_sitting()
  ui.column(height: :fill, padding: (2, 1), () => {
    ui.text("{heading}, wasn't ended.")
    ui.text("Its last mark is at {timestamp(last_mark)} on the recording.")
    ui.text("Is the recorder still on that recording?", style: Style { bold: true })
  })

  help([("c", "yes, carry on"), ("e", "no, end that sitting"), ("q", "quit and ask next time")])
}

fn prompts_page(state: App, so_far: Progress) {
  is_off = state.talk.log.recorder is :off
  ui.column(padding: (2, 1), () => panels.current_story(state.talk, so_far))
  panels.next_question(state.talk)

  // The chart gets only the room that the questions leave.
  ui.with_size((_, rows) => {
    if rows >= coverage_chart.rows {
      ui.column(padding: (2, 0), () => coverage_chart.show(state.talk, so_far))
    }
  })

  untitled_reminder(so_far)
  notice(state)
  help([
    ("Enter", if is_off { "start" } else { "ask next" }),
    ("n", "another"),
    ("b", "go back"),
    ("d", "she declines this"),
    ("x", "she declines next"),
  ])
  help([
    ("Space", "good moment"),
    pause_help(state),
    ("o", "her story"),
    ("t", "stories"),
    ("s", "subjects"),
    ("q", "finish"),
  ])
}

fn subjects_page(
  edit state: App,
  so_far: Progress,
  subjects: Frozen<List<Subject>>,
  selected: Size,
) {
  stories = so_far.stories_by_subject()
  row = ui.table_list("subjects", subject_columns, subjects.size, selected, (index, column) => {
    topic = subjects[index]
    if column == 1 {
      ui.label(topic.name)
    } else if state.talk.log.is_declined(topic) {
      ui.label("declined", style: Style { color: :magenta })
    } else if stories.get(topic.key()) is some(count) {
      ui.label(count.with_noun("story", "stories"), style: Style { color: :green })
    } else {
      ui.label("not yet", style: quiet)
    }
  })

  state.page = :subjects(subjects, row)

  is_declined = state.talk.log.is_declined(subjects[row])
  notice(state)
  help([
    ("↑↓", "choose"),
    if is_declined { ("r", "reopen") } else { ("d", "decline") },
    ("Esc", "back"),
  ])
  help([("Space", "good moment"), pause_help(state)])
}

fn stories_page(edit state: App, so_far: Progress, selected: Size) {
  ids = so_far.own_stories()
  if ids.is_empty() {
    ui.column(height: :fill, padding: (2, 1), () => ui.text("No story of her own is marked yet."))
  } else {
    row = ui.table_list("stories", story_columns, ids.size, selected, (index, column) => {
      story_cell(so_far.story(ids[index]), column)
    })

    state.page = :stories(row)
  }

  notice(state)
  help([("↑↓", "choose"), ("Enter", "describe"), ("Esc", "back")])
  help([("Space", "good moment"), pause_help(state)])
}

fn story_cell(story: Story, column: Size) {
  match column {
    0 => ui.label("{story.sitting}")
    1 => ui.label(timestamp(story.start))
    2 => ui.label(story.title())
    else =>
      ui.label(if story.is_declined { "declined" } else { "" }, style: Style { color: :magenta })
  }
}

fn form_page(edit state: App, so_far: Progress, id: StoryId, take form: Form) {
  story = so_far.story(id)
  heading = "Her story at {timestamp(story.start)} in sitting {story.sitting}"
  ui.column(height: :fill, padding: (2, 0), () => {
    ui.label(heading, style: Style { bold: true })
    form_fields(edit form, state.talk.questions)
    for place, listed in form.matches {
      is_selected = form.selected == place
      pointer = if is_selected { "›" } else { " " }
      ui.label("{pointer} {listed.text}", style: Style { reverse: is_selected })
    }
  })

  notice(state)
  help([
    ("Enter", if form.selected is none { "save" } else { "fill in" }),
    ("Esc", "discard"),
    ("Tab/Shift-Tab", "field"),
    ("↑↓", "choose a question"),
  ])
  help([("Ctrl-G", "good moment"), ("Ctrl-P", pause_help(state).1)])

  state.page = :form(id, form)
}

fn form_fields(edit form: Form, questions: [Question]) {
  var title = copy form.title
  field("Title", edit title, "")
  field("Years", edit form.years, "such as 1961 or 1955-1958")
  field("Topics", edit form.topics, "with ; or , between them")
  field("People", edit form.people, "with ; or , between them")
  field("Weight", edit form.weight, "medium, unless you type light or difficult")

  ui.autofocus("Title")
  if title != form.title { form.set_title(title, questions) }
}

fn field(name: Str, edit typed: Text, hint: Str) {
  ui.row(() => {
    ui.label(name, style: if ui.has_focus(name) { accent } else { quiet }, width: :fixed(8))
    _ = ui.text_input(name, edit typed, placeholder: hint)
  })
}

fn confirm_end_page(state: App) {
  ui.column(height: :fill, padding: (2, 1), () => {
    ui.text("End this sitting?", style: Style { bold: true })
    ui.text("Press y as you stop the recorder.")
  })

  notice(state)
  help([("y", "end"), ("Esc", "carry on"), ("Space", "good moment"), pause_help(state)])
}

fn save_warnings(saves: SaveStatus) {
  if saves.problem is some(problem) {
    ui.label("Not saved, still trying: {problem}", style: Style { color: :red, bold: true })
  }

  // The latest come first, since a long line is cut off.
  if not saves.copies.is_empty() {
    names = saves.copies.reversed().join(", ")
    ui.label("Edited index kept as {names}", style: Style { color: :yellow })
  }
}

// It wraps, since each name matters.
fn missing_subjects_warning(state: App) {
  if state.missing_subjects.is_empty() { return }
  names = subject.names(state.missing_subjects)
  ui.text("Declined, but no question has these tags now: {names}", style: Style { color: :red })
}

fn untitled_reminder(so_far: Progress) {
  untitled = so_far.untitled()
  if untitled.is_empty() { return }
  ui.label("{untitled.size.with_noun("story is", "stories are")} still untitled.", style: quiet)
  if untitled.any(story => story.is_declined) {
    ui.label(
      "She declined an untitled story: nothing is closed until you describe it.",
      style: Style { color: :red },
    )
  }
}

fn notice(state: App) {
  shown = state.notice else return ui.label("")
  ui.label(shown.text, style: Style { color: if shown.is_warning { :red } else { :yellow } })
}

fn pause_help(state: App) -> (Str, Str) {
  ("p", if state.talk.log.recorder is :paused { "resume" } else { "pause" })
}

fn help(keys: [(Str, Str)]) {
  var runs = List<Run>()
  for (key, meaning) in keys {
    if not runs.is_empty() { runs.push(Run { text: "  " }) }
    runs.push(Run { text: key, style: accent })
    runs.push(Run { text: " {meaning}", style: quiet })
  }

  ui.styled_text(runs)
}
