// Runs the real main on a simulated machine, where waiting takes no time. A test that does so is a
// scene, and these are the helpers that the scenes share.
import sim
import extra/tui
import server/scenarios {
  HostProcess, becomes_true, main_host, read_file, start_command, wait, write_file,
}
import ../main
import ../screen_helpers { ctrl_g, ctrl_p, down, went_back }

pub const questions_csv = """
  question,years,topics,people,weight,minutes
  First school?,1946-1950,school,,medium,5
  Last school?,1970-1975,School,,medium,5
  First job?,1955,work,,medium,5
  """

pub fn on_machine(scene: fn()) {
  scenarios.run(main.main, autostart: false, files: [("q.csv", questions_csv)], scene)
}

pub fn start_program(options: Str = "") -> HostProcess {
  start_command("q.csv gran {options}", has_terminal: true)
}

// Returns once the main page is showing.
pub fn launch() -> HostProcess {
  process = start_program()
  press_until(process, "", "Next")
  process
}

// Opens on an unfinished sitting, and answers that it's the same recording.
pub fn carry_on() -> HostProcess {
  process = start_program()
  press_until(process, "c", "Carrying on an unfinished sitting.")
  process
}

// Typing, and reading the screen.

pub fn screen(process: HostProcess) -> Text {
  var pane = tui.Pane.new(80, 24, 0)
  _ = pane.push(process.terminal_output().bytes)
  pane.frame(0).text()
}

// Types the keys, and then lets this much time pass.
pub fn press(process: HostProcess, keys: Str, time: Duration = 500ms) {
  process.type_text(keys)
  wait(time)
}

// Types the keys, and returns as soon as the screen shows the text.
pub fn press_until(process: HostProcess, keys: Str, expected: Str) {
  process.type_text(keys)
  _ = becomes_true(2s, () => screen(process).contains(expected))
  expect screen(process).contains(expected)
}

// Holds the program up for this long, and types the keys just before it wakes. If the terminal was
// held up too, they're late, and arrive just after.
pub fn press_in_stall(process: HostProcess, keys: Str, stall: Duration, is_late: Bool = false) {
  main_host().pause(stall)
  wait(if is_late { stall + 1ms } else { stall - 1ms })
  press(process, keys, 200ms)
}

pub fn expect_next(process: HostProcess, question: Str, is_waiting: Bool = false) {
  shown = screen(process)
  expect shown.contains("│ {question}") and shown.contains(went_back) == is_waiting
}

// Each key that does something on some page, other than c and e.
pub const other_keys: List<Text> = [
  "\r",
  " ",
  "p",
  "d",
  "x",
  "n",
  "b",
  "s",
  "r",
  "y",
  "q",
  "o",
  "t",
  down,
  "\x03",
  ctrl_g,
  ctrl_p,
]

// Stopping the program.

// Types keys that end the sitting, and checks that the program exits with 0.
pub fn finish(process: HostProcess, keys: Str = "qy") {
  process.type_text(keys)
  expect process.wait_for_exit(2s) == 0
}

// The machine starts again at once, without the program.
pub fn cut_power() {
  main_host().power_loss()
  main_host().start()
}

pub type Exit = quit | ctrl_c | kill | sigterm | hangup | power_cut

pub fn stop(process: HostProcess, exit: Exit) {
  match exit {
    :quit => process.type_text("q")
    :ctrl_c => process.type_text("\x03")
    :kill => process.signal(:kill)
    :sigterm => process.signal(:term)
    :hangup => process.signal(:hup)
    :power_cut => cut_power()
  }
}

// Stops the program, and checks a second later that it has gone.
pub fn leave(process: HostProcess, exit: Exit) {
  stop(process, exit)
  wait(1s)
  expect process.exit_code() is not none
}

// Reading and editing the folder.

pub fn saved_index() -> Text { read_file("gran/index.txt") else "" }

// Leaves out the title, the blank lines and the dates.
pub fn index_lines() -> List<Text> {
  lines =
    saved_index().lines().filter(line => not line.is_empty() and not line.starts_with("Interview"))
  lines.map(line => copy line.cut(',').0)
}

pub fn sitting_dates() -> List<Text> {
  headings = saved_index().lines().filter(line => line.starts_with("Sitting"))
  headings.filter_map(line => line.words().get(2).map(date => copy date))
}

// Leaves out the clock's lead, which comes after them.
pub fn saved_marks() -> Text {
  journal = read_file("gran/journal.json") else panic("there's no journal")
  journal.cut_text("clock_lead").0
}

// Adds a line to the index, and returns what he saved.
pub fn add_note(note: Str) -> Text {
  edited = saved_index() + "{note}\n"
  write_file("gran/index.txt", edited)
  edited
}

pub fn edited_copy(number: Int) -> Text? { read_file("gran/index-edited-{number}.txt") }

pub fn edited_copies() -> List<Text> {
  var copies = List<Text>()
  while edited_copy(copies.size + 1) is some(text) { copies.push(text) }
  copies
}

// Sittings that many scenes begin with.

pub const life_csv = """
  question,years,topics,people,weight,minutes
  Where did you first live?,1940-1944,home,,medium,5
  What was school like?,1945-1954,school,,medium,5
  How did you meet Grandpa?,1958-1959,marriage,Grandpa,medium,5
  What was your first job?,1960-1970,work,,medium,5
  What made you laugh?,,,,light,3
  """

pub const home = "Where did you first live?"
pub const school = "What was school like?"
pub const grandpa = "How did you meet Grandpa?"

// Starts a sitting with `life_csv`, and returns at 0:00:00.5.
pub fn start_recording() -> HostProcess {
  sim.set_max_delay(0s)
  write_file("q.csv", life_csv)
  process = launch()
  press(process, "\r")
  expect_next(process, home)
  process
}

// Returns at 0:05:00.5.
pub fn mark_at_five_minutes() -> HostProcess {
  process = start_recording()
  wait(5m - 400ms)
  press(process, " ", 400ms)
  expect saved_index().ends_with("0:05:00  * Good moment\n")
  process
}
