// prompter QUESTIONS FOLDER
//
// Times a life story interview, and suggests the next question. Each mark is saved in FOLDER as
// it's made, and a later run carries on from there.
import cli
import io
import screen_io { ScreenIo }
import system
import terminal
import zone { Zone }
import extra/term_ui as ui
import ./app { App }
import ./archive
import ./index
import ./interview { Interview }
import ./journal { Journal, Plan }
import ./option_keys { OptionKeys }
import ./question { Minutes, Question }
import ./question_file
import ./saver { SaveStatus, Saver }
import ./steady_clock { SteadyClock }
import ./view

// Times a life story interview, and suggests the next question.
data Options {
  questions: cli.File,    // a CSV file of questions
  folder: cli.File,       // where her journal and index are kept, from one sitting to the next
  minutes: Minutes = 60,  // how long the recording should last
  closing: Minutes = 10,  // how many of its last minutes have no difficult question
} where closing <= minutes, "--closing, which is 10 unless you set it, can't be more than --minutes"

Options is cli.Cli { questions as "QUESTIONS", folder as "FOLDER" }

// How long the program has to finish after a signal such as SIGTERM.
const time_to_stop = 5s
const retry_interval = 1s

const screen_options = ui.Options { uses_mouse: false }

type State { app: App, clock: SteadyClock, saver: Saver }

type Failure { message: LogLine }

fn read_questions(path: Path) -> List<Question> {
  text = io.read_text(path) catch e { fail Failure { message: "can't read the questions: {e}" } }
  question_file.parse(text) catch e {
    fail Failure { message: "line {e.line} of the questions: {system.unquoted_line(e.message)}" }
  }
}

// A save that failed is retried each second. A new mark doesn't wait for that, since it may be only
// the index that can't be saved.
fn autosave(edit state: State, has_new_mark: Bool) {
  if state.saver.problem is none or ui.every("retry", retry_interval) or has_new_mark {
    state.saver.try_save(state.app.talk, state.clock, state.app.local)
  }
}

// Between sittings there's no recorder to keep pace with, so the clock goes back to the computer's,
// and the next sitting gets the right date.
fn read_clock(edit state: State) -> Moment {
  if state.app.talk.log.recorder is :off { state.clock = SteadyClock(none) }
  state.clock.read()
}

fn run_view(edit state: State) -> ui.Ending {
  ui.run(edit state, screen_options, (edit draft, edit provider) => with ui.View = edit provider {
    marks = draft.app.talk.log.entries.size
    now = read_clock(edit draft)
    view.show(edit draft.app, draft.saver.status(), now)
    autosave(edit draft, has_new_mark: draft.app.talk.log.entries.size > marks)
  })
}

// Takes over the terminal, runs the view until it ends, and then puts the terminal back.
fn run_on_screen(edit state: State) -> ui.Ending {
  (ending, received) = terminal.full_screen(time_to_stop, screen => with ScreenIo = screen.io() {
    with ScreenIo = OptionKeys {} { run_view(edit state) }
  }) catch e {
    fail Failure { message: "can't use the terminal: {e}" }
  }

  // If a signal stopped the program, it exits by that signal once main has returned.
  if received is some(signal) { Signals.exit_with_signal(signal) }
  if state.app.is_interrupted { :interrupted } else { ending }
}

// A copy that the last save made was never on the screen.
fn print_copies(saves: SaveStatus, folder: Path) {
  for name in saves.copies {
    Console.print("Edited index kept as {folder.display()}/{name}")
  }
}

fn run(options: Options) -> ui.Ending {
  questions = read_questions(options.questions.path())
  folder = options.folder.path()
  _lock = archive.lock(folder) catch e { fail Failure { message: "can't use the folder: {e}" } }
  loaded = archive.load(folder) catch e { fail Failure { message: "can't load the folder: {e}" } }

  // The zone only dates the index's headings, which name it.
  local = zone.local(system.time_zone()) catch _ { Zone.new_utc() }
  clock = SteadyClock(loaded.log.entries.last()?.at, loaded.clock_lead)
  plan = Plan { minutes: options.minutes, closing_minutes: options.closing }
  var state = State {
    saver: Saver(folder, loaded, local),
    app: App(Interview(questions, take loaded.log, plan, clock.now), local),
    clock,
  }

  ending = run_on_screen(edit state)

  state.saver.save(state.app.talk, state.clock, local) catch e {
    Console.print(index.render(state.app.talk.log, local))
    print_copies(state.saver.status(), folder)
    fail Failure { message: "can't save, so copy the index from above: {e}" }
  }

  print_copies(state.saver.status(), folder)
  if ending is :quit {
    Console.print("The index is in {folder.display()}/index.txt")
  }

  ending
}

pub fn main() -> u8 {
  options = cli.read<Options>("prompter") catch e { return cli.report(e) }
  ending = run(options) catch failure { return io.report(1, "prompter: {failure.message}") }
  match ending {
    :quit => 0
    :interrupted => 130  // as a shell reports Ctrl-C
  }
}
