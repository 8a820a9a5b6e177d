// prompter QUESTIONS FOLDER
//
// Times a life story interview, and suggests the next question. Each mark is saved in FOLDER as
// it's made, and a later run carries on from there.
import cli
import io
import screen_io { ScreenIo }
import system
import terminal
import zone { Zone }
import extra/term_ui as ui
import ./app { App }
import ./archive
import ./index
import ./index_file { IndexFile }
import ./interview { Interview }
import ./journal { Journal, Plan }
import ./option_keys { OptionKeys }
import ./question { Minutes, Question }
import ./question_file
import ./steady_clock { SteadyClock }
import ./view

// Times a life story interview, and suggests the next question.
data Options {
  questions: cli.File,    // a CSV file of questions
  folder: cli.File,       // where her journal and index are kept, from one sitting to the next
  minutes: Minutes = 60,  // how long the recording should last
  closing: Minutes = 10,  // how many of its last minutes have no difficult question
} where closing <= minutes, "--closing, which is 10 unless you set it, can't be more than --minutes"

Options is cli.Cli { questions as "QUESTIONS", folder as "FOLDER" }

// How long the program has to finish after a signal such as SIGTERM.
const time_to_stop = 5s
const retry_interval = 1s

const screen_options = ui.Options { uses_mouse: false }

// `saved_entries` starts as none, so that a folder that can't be written shows up at once.
type State {
  app: App,
  clock: SteadyClock,
  index_file: IndexFile,
  saved_entries: Size? = none,
  saved_lead: Duration,
}

type Failure { message: LogLine }

fn read_questions(path: Path) -> List<Question> {
  text = io.read_text(path) catch e { fail Failure { message: "can't read the questions: {e}" } }
  question_file.parse(text) catch e {
    fail Failure { message: "line {e.line} of the questions: {system.unquoted_line(e.message)}" }
  }
}

fn save_changes(edit state: State, folder: Path) {
  entries = state.app.talk.log.entries.size

  // The computer's clock may be wrong, so a run leaves the sitting's lead alone until he answers.
  keeps_lead = state.app.talk.interruption == :restart
  is_lead_saved = keeps_lead or state.clock.still_leads_by(state.saved_lead)
  if state.saved_entries == entries and is_lead_saved { return }

  lead = if keeps_lead { state.saved_lead } else { state.clock.lead() }
  archive.save(folder, edit state.index_file, state.app.talk.log, state.app.local, lead)
  (state.saved_entries, state.saved_lead) = (entries, lead)
  state.app.save_problem = none
}

// She won't wait for a full disk, so the interview goes on after a failure, and the save is
// retried. A new mark doesn't wait for that, since it may be only the index that can't be saved.
fn autosave(edit state: State, folder: Path, has_new_mark: Bool) {
  if state.app.save_problem is none or ui.every("retry", retry_interval) or has_new_mark {
    save_changes(edit state, folder) catch e { state.app.save_problem = "{e}" }
    state.app.index_copies = state.index_file.copies
  }
}

// Between sittings there's no recorder to keep pace with, so the clock goes back to the computer's,
// and the next sitting gets the right date.
fn read_clock(edit state: State) -> Moment {
  if state.app.talk.log.recorder is :off { state.clock = SteadyClock(none) }
  state.clock.read()
}

fn run_view(edit state: State, folder: Path) -> ui.Ending {
  ui.run(edit state, screen_options, (edit draft, edit provider) => with ui.View = edit provider {
    marks = draft.app.talk.log.entries.size
    view.show(edit draft.app, read_clock(edit draft))
    autosave(edit draft, folder, has_new_mark: draft.app.talk.log.entries.size > marks)
  })
}

// Takes over the terminal, runs the view until it ends, and then puts the terminal back.
fn run_on_screen(edit state: State, folder: Path) -> ui.Ending {
  (ending, received) = terminal.full_screen(time_to_stop, screen => with ScreenIo = screen.io() {
    with ScreenIo = OptionKeys {} { run_view(edit state, folder) }
  }) catch e {
    fail Failure { message: "can't use the terminal: {e}" }
  }

  // If a signal stopped the program, it exits by that signal once main has returned.
  if received is some(signal) { Signals.exit_with_signal(signal) }
  if state.app.is_interrupted { :interrupted } else { ending }
}

// A copy that the last save made was never on the screen.
fn print_copies(index_file: IndexFile, folder: Path) {
  for name in index_file.copies {
    Console.print("Edited index kept as {folder.display()}/{name}")
  }
}

fn run(options: Options) -> ui.Ending {
  questions = read_questions(options.questions.path())
  folder = options.folder.path()
  _lock = archive.lock(folder) catch e { fail Failure { message: "can't use the folder: {e}" } }
  archive.Contents { log, clock_lead } = archive.load(folder) catch e {
    fail Failure { message: "can't load the folder: {e}" }
  }

  // The zone only dates the index's headings, which name it.
  local = zone.local(system.time_zone()) catch _ { Zone.new_utc() }
  clock = SteadyClock(log.entries.last()?.at, clock_lead)
  plan = Plan { minutes: options.minutes, closing_minutes: options.closing }
  index_file = IndexFile(index.render(log, local))
  var state = State {
    app: App(Interview(questions, log, plan, clock.now), local),
    clock,
    index_file,
    saved_lead: clock_lead,
  }

  ending = run_on_screen(edit state, folder)

  save_changes(edit state, folder) catch e {
    Console.print(index.render(state.app.talk.log, local))
    print_copies(state.index_file, folder)
    fail Failure { message: "can't save, so copy the index from above: {e}" }
  }

  print_copies(state.index_file, folder)
  if ending is :quit {
    Console.print("The index is in {folder.display()}/index.txt")
  }

  ending
}

pub fn main() -> u8 {
  options = cli.read<Options>("prompter") catch e { return cli.report(e) }
  ending = run(options) catch failure { return io.report(1, "prompter: {failure.message}") }
  match ending {
    :quit => 0
    :interrupted => 130  // as a shell reports Ctrl-C
  }
}
