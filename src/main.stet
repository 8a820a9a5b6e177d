// prompter QUESTIONS
//
// Times a life story interview, and suggests the next question.
import cli
import io
import screen_io { ScreenIo }
import system
import terminal
import extra/term_ui as ui
import ./app { App }
import ./interview { Interview }
import ./journal { Journal, Plan }
import ./question { Minutes, Question }
import ./question_file
import ./steady_clock { SteadyClock }
import ./view

// Times a life story interview, and suggests the next question.
data Options {
  questions: cli.File,    // a CSV file of questions
  minutes: Minutes = 60,  // how long the recording should last
  closing: Minutes = 10,  // how many of its last minutes have no difficult question
} where closing <= minutes, "--closing, which is 10 unless you set it, can't be more than --minutes"

Options is cli.Cli { questions as "QUESTIONS" }

// How long the program has to finish after a signal such as SIGTERM.
const time_to_stop = 5s

// With Alt off, an Esc can't swallow the key that follows it.
const screen_options = ui.Options { uses_mouse: false, uses_alt: false }

type State { app: App, clock: SteadyClock }
type Failure { message: LogLine }

fn read_questions(path: Path) -> List<Question> {
  text = io.read_text(path) catch e { fail Failure { message: "can't read the questions: {e}" } }
  question_file.parse(text) catch e {
    fail Failure { message: "line {e.line} of the questions: {system.unquoted_line(e.message)}" }
  }
}

// Takes over the terminal, runs the view until it ends, and then puts the terminal back.
fn run_on_screen(edit state: State) -> ui.Ending {
  (ending, received) = terminal.full_screen(time_to_stop, screen => with ScreenIo = screen.io() {
    ui.run(edit state, screen_options, (edit draft, edit provider) => with ui.View = edit provider {
      view.show(edit draft.app, draft.clock.read())
    })
  }) catch e {
    fail Failure { message: "can't use the terminal: {e}" }
  }

  // If a signal stopped the program, it exits by that signal once main has returned.
  if received is some(signal) { Signals.exit_with_signal(signal) }
  ending
}

fn run(options: Options) -> ui.Ending {
  questions = read_questions(options.questions.path())
  log = Journal.new()
  clock = SteadyClock(log.entries.last()?.at)
  plan = Plan { minutes: options.minutes, closing_minutes: options.closing }
  var state = State { app: App { talk: Interview(questions, log, plan, clock.now) }, clock }
  run_on_screen(edit state)
}

fn main() -> u8 {
  options = cli.read<Options>("prompter") catch e { return cli.report(e) }
  ending = run(options) catch failure { return io.report(1, "prompter: {failure.message}") }
  match ending {
    :quit => 0
    :interrupted => 130  // as a shell reports Ctrl-C
  }
}
