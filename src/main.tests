// These tests run the real main on a simulated machine, where waiting takes no time.
import tasks
import extra/tui
import server/scenarios { HostProcess, becomes_true, run_command, start_command, write_file }

const questions_csv = """
  question,years,topics,people,weight,minutes
  First school?,1946-1950,school,,medium,5
  Last school?,1970-1975,School,,medium,5
  First job?,1955,work,,medium,5
  """

fn on_machine(scene: fn()) {
  scenarios.run(main, autostart: false, files: [("q.csv", questions_csv)], scene)
}

fn screen(process: HostProcess) -> Text {
  var pane = tui.Pane.new(80, 24, 0)
  _ = pane.push(process.terminal_output().bytes)
  pane.frame(0).text()
}

fn press(process: HostProcess, keys: Str, expected: Str) {
  process.type_text(keys)
  _ = becomes_true(2s, () => screen(process).contains(expected))
  expect screen(process).contains(expected)
}

fn launch() -> HostProcess {
  process = start_command("q.csv", has_terminal: true)
  press(process, "", "Next")
  process
}

test "a sitting runs from Enter to q and y" with scenarios {
  on_machine(() => {
    process = launch()
    press(process, "\r", "Recording")
    _ = tasks.sleep(5s)
    press(process, " ", "Good moment at 0:00:05")
    process.type_text("qy")
    expect process.wait_for_exit(1s) == 0
  })
}

test "Ctrl-C and SIGTERM aren't a success, and the terminal is put back" with scenarios {
  is_signal = each(false, true)
  on_machine(() => {
    process = launch()
    if is_signal { process.signal(:term) } else { process.type_text("\x03") }
    expect process.wait_for_exit(1s) == if is_signal { 143 } else { 130 }
    expect process.terminal_output().contains("\x1b[?1049l")
  })
}

test "it says why it can't start" with scenarios {
  on_machine(() => {
    write_file("bad.csv", questions_csv.replace("1955", "55"))
    for (arguments, code, message) in [
      ("q.csv", 1, "can't use the terminal"),
      ("none.csv", 1, "can't read the questions"),
      ("bad.csv", 1, "line 4 of the questions: years must look like"),
      ("q.csv --minutes 5", 2, "can't be more than --minutes"),
      ("q.csv --closing 0", 2, "--closing"),
    ] {
      outcome = run_command(arguments)
      expect outcome.exit_code == code and outcome.stderr.contains(message)
    }
  })
}
