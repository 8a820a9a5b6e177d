// Types into the built program, PROGRAM, on a terminal of its own, and checks what it draws.
import exec
import io
import net
import settings
import tasks
import extra/tui

// Plays the program's output on `screen`, which is a terminal emulator, until that shows `text`.
fn wait_for(terminal: net.Conn, edit screen: tui.Pane, text: Str) {
  while not screen.frame(0).text().contains(text) {
    output = tasks.limit_waits(10s, () => terminal.next()) catch _ { none }
    _ = screen.push(output else panic("it didn't show {text}, but {screen.frame(0).text()}"))
  }
}

// This is far more than any family would write.
fn questions_csv() -> Text {
  var text = "question,years,people,weight,minutes\nFirst school?,1946,,medium,5\n"
  for n in 0..10_000 {
    text.add("Question {n}?,{1930 + n % 90},Person {n % 500},medium,5\n")
  }

  text
}

fn main() {
  program = settings.program("PROGRAM") else panic("PROGRAM isn't set")
  options = exec.Start {
    input: :terminal,
    output: :terminal,
    rows: 24,
    columns: 80,
    input_permit: exec.any_input(),
  }

  io.save("q.csv", questions_csv())
  :started(child) = exec.start("{program} q.csv gran", options) else panic("it didn't start")
  terminal = Exec.stream(child, :input) else panic("it has no terminal")
  var screen = tui.Pane.new(80, 24, 0)
  wait_for(terminal, edit screen, "First school?")
  terminal.add("nnbb".bytes)
  wait_for(terminal, edit screen, "You went back to this.")
  terminal.add("\r\r ".bytes)
  wait_for(terminal, edit screen, "Good moment at")
  terminal.add("ot\rquestion nine\x1b\x7f\x1bx9999".bytes)
  wait_for(terminal, edit screen, "Question 9999?")
  terminal.add("\x1b[B\x07\x10\r\r".bytes)
  wait_for(terminal, edit screen, "Described.")
  wait_for(terminal, edit screen, "PAUSED")
  io.append_lines("gran/index.txt", "Ask Mum about the blue stove\n")
  edited = io.read("gran/index.txt")
  terminal.add("qy".bytes)

  // Read to the end, since it can't end while the terminal's buffer is full.
  while tasks.limit_waits(10s, () => terminal.next()) is not none {}
  if not exec.wait_for_end(child) is :exited(0) { panic("it didn't end cleanly") }
  if not io.read_text("gran/index.txt").contains("Good moment") { panic("the mark wasn't saved") }
  if not io.read_text("gran/index.txt").contains("Question  First school?") {
    panic("it didn't take the question that he went back to")
  }

  if not io.read_text("gran/index.txt").contains("Story  Question 9999? [1939, Person 499]") {
    panic("the description wasn't saved")
  }

  if io.read("gran/index-edited-1.txt") != edited { panic("the edited index wasn't kept") }
}
