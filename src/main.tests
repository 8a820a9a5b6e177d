// Starting and ending the whole program. The other scenes are in scenes/, by subject.
import tasks
import server/scenarios { run_command, write_file }
import ./scenes/machine {
  Exit, carry_on, finish, launch, on_machine, press_until, questions_csv, saved_index, screen,
  start_program, stop,
}

test "a sitting runs from Enter to q and y" with scenarios {
  on_machine(() => {
    process = launch()
    press_until(process, "\r", "Recording")
    _ = tasks.sleep(5s)
    press_until(process, " ", "Good moment at 0:00:05")
    process.type_text("qy")
    expect process.wait_for_exit(1s) == 0
  })
}

test "Ctrl-C and SIGTERM aren't a success, and the terminal is put back" with scenarios {
  (exit, code) = each((Exit.ctrl_c, 130), (Exit.sigterm, 143))
  on_machine(() => {
    process = launch()
    stop(process, exit)
    expect process.wait_for_exit(1s) == code
    expect process.terminal_output().contains("\x1b[?1049l")
  })
}

test "the options set the closing minutes, and a restart doesn't move them" with scenarios {
  on_machine(() => {
    write_file("q.csv", "question,years,people,weight,minutes\nThe war?,,,difficult,1")
    first = start_program("--minutes 20 --closing 18")
    press_until(first, "\r", "Recording")
    expect screen(first).contains("│ The war?")
    _ = tasks.sleep(2m)
    press_until(first, "", "Closing · 18 min left")
    expect not screen(first).contains("The war?")
    stop(first, :kill)

    second = carry_on()
    expect screen(second).contains("Closing · 18 min left")
    expect not screen(second).contains("The war?")
  })
}

test "a plan or a question of any length can be shown" with scenarios {
  (minutes, closing) = each((1, 1), (Int.max_value(), 1), (Int.max_value(), Int.max_value()))
  on_machine(() => {
    write_file("q.csv", questions_csv.replace("medium,5", "light,{Int.max_value()}"))
    process = start_program("--minutes {minutes} --closing {closing}")
    press_until(process, "\r\r ", "Good moment at 0:00:00")
  })
}

test "it says why it can't start" with scenarios {
  on_machine(() => {
    write_file("bad.csv", questions_csv.replace("1955", "55"))
    for (arguments, code, message) in [
      ("q.csv gran", 1, "can't use the terminal"),
      ("none.csv gran", 1, "can't read the questions"),
      ("bad.csv gran", 1, "line 4 of the questions: years must look like"),
      ("q.csv gran --minutes 5", 2, "can't be more than --minutes"),
      ("q.csv gran --closing 0", 2, "--closing"),
    ] {
      outcome = run_command(arguments)
      expect outcome.exit_code == code and outcome.stderr.contains(message)
    }
  })
}

test "next week's sitting starts from zero, and remembers what she declined" with scenarios {
  on_machine(() => {
    first = launch()
    press_until(first, "\r\rd", "Won't suggest again: school")
    _ = tasks.sleep(2m)
    finish(first)
    _ = tasks.sleep(168h)

    second = launch()
    press_until(second, "", "Sitting 2")
    expect screen(second).contains("60 min left")
    press_until(second, "\r", "│ First job?")
    press_until(second, "\r", "Nothing is left to offer")
    expect saved_index().ends_with("0:00:00  Question  First job? [1955, work]\n")
  })
}
