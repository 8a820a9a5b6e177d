// Starting and ending the whole program. The other scenes are in scenes/, by subject.
import sim
import tasks
import server/scenarios {
  HostProcess, main_host, read_file, run_command, start_command, wait, write_file,
}
import ./scenes/machine {
  Exit, carry_on, expect_next, finish, grandpa, home, index_lines, launch, life_csv, on_machine,
  other_keys, press, press_in_stall, press_until, questions_csv, saved_index, saved_marks, school,
  screen, start_program, start_recording, stop,
}
import ./screen_helpers { down, erase, left, shift_tab, up }

test "a sitting runs from Enter to q and y" with scenarios {
  on_machine(() => {
    process = launch()
    press_until(process, "\r", "Recording")
    _ = tasks.sleep(5s)
    press_until(process, " ", "Good moment at 0:00:05")
    process.type_text("qy")
    expect process.wait_for_exit(1s) == 0
  })
}

test "Ctrl-C and SIGTERM aren't a success, and the terminal is put back" with scenarios {
  (exit, code) = each((Exit.ctrl_c, 130), (Exit.sigterm, 143))
  on_machine(() => {
    process = launch()
    stop(process, exit)
    expect process.wait_for_exit(1s) == code
    expect process.terminal_output().contains("\x1b[?1049l")
  })
}

test "the options set the closing minutes, and a restart doesn't move them" with scenarios {
  on_machine(() => {
    write_file("q.csv", "question,years,people,weight,minutes\nThe war?,,,difficult,1")
    first = start_program("--minutes 20 --closing 18")
    press_until(first, "\r", "Recording")
    expect screen(first).contains("│ The war?")
    _ = tasks.sleep(2m)
    press_until(first, "", "Closing · 18 min left")
    expect not screen(first).contains("The war?")
    stop(first, :kill)

    second = carry_on()
    expect screen(second).contains("Closing · 18 min left")
    expect not screen(second).contains("The war?")
  })
}

test "a plan or a question of any length can be shown" with scenarios {
  (minutes, closing) = each((1, 1), (Int.max_value(), 1), (Int.max_value(), Int.max_value()))
  on_machine(() => {
    write_file("q.csv", questions_csv.replace("medium,5", "light,{Int.max_value()}"))
    process = start_program("--minutes {minutes} --closing {closing}")
    press_until(process, "\r\r ", "Good moment at 0:00:00")
  })
}

test "it says why it can't start" with scenarios {
  on_machine(() => {
    write_file("bad.csv", questions_csv.replace("1955", "55"))
    for (arguments, code, message) in [
      ("q.csv gran", 1, "can't use the terminal"),
      ("none.csv gran", 1, "can't read the questions"),
      ("bad.csv gran", 1, "line 4 of the questions: years must look like"),
      ("q.csv gran --minutes 5", 2, "can't be more than --minutes"),
      ("q.csv gran --closing 0", 2, "--closing"),
    ] {
      outcome = run_command(arguments)
      expect outcome.exit_code == code and outcome.stderr.contains(message)
    }
  })
}

test "next week's sitting starts from zero, and remembers what she declined" with scenarios {
  on_machine(() => {
    first = launch()
    press_until(first, "\r\rd", "Won't suggest again: school")
    _ = tasks.sleep(2m)
    finish(first)
    _ = tasks.sleep(168h)

    second = launch()
    press_until(second, "", "Sitting 2")
    expect screen(second).contains("60 min left")
    press_until(second, "\r", "│ First job?")
    press_until(second, "\r", "Nothing is left to offer")
    expect saved_index().ends_with("0:00:00  Question  First job? [1955, work]\n")
  })
}

test "each b goes back one more pass, and saves nothing" with scenarios {
  on_machine(() => {
    process = start_recording()
    before = saved_marks()
    press(process, "nn")
    expect_next(process, grandpa)
    for question in [school, home, home] {
      press(process, "b")
      expect_next(process, question, is_waiting: true)
    }

    expect screen(process).contains("Nothing to go back to.")
    expect index_lines() == ["Sitting 1", "0:00:00  Start"] and saved_marks() == before
  })
}

test "Enter takes the question that he went back to, and the passes no longer count"
    with scenarios {
  on_machine(() => {
    process = start_recording()
    press(process, "nnbb", 1m)
    press(process, "\r")
    expect_next(process, school)
    expect saved_index().ends_with("Start\n0:01:00  Question  {home} [1940–1944, home]\n")
  })
}

test "the question waits through a good moment, a pause and a story of her own" with scenarios {
  on_machine(() => {
    process = start_recording()
    press(process, "n\r")
    expect_next(process, grandpa)
    for keys in ["b", " ", "p", "p", "o"] {
      press(process, keys)
      expect_next(process, home, is_waiting: true)
    }

    wait(15m - 2500ms)
    expect_next(process, home, is_waiting: true)
    press(process, "\r")
    expect_next(process, grandpa)
    expect saved_index().ends_with("0:15:00  Question  {home} [1940–1944, home]\n")
  })
}

test "n and x act on the question that he went back to" with scenarios {
  on_machine(() => {
    process = start_recording()
    press(process, "nbn")
    expect_next(process, school)
    press(process, "b")
    expect_next(process, home, is_waiting: true)
    wait(2m - 1s)
    press(process, "x")
    expect_next(process, school)
    expect saved_index().ends_with("Start\n0:02:00  Declined  home\n")
  })
}

test "b skips a question that her own story answered, and a story can end the wait" with scenarios {
  on_machine(() => {
    process = start_recording()
    press_until(process, "nnot\r{school}\r", "Described.")
    press(process, "b")
    expect_next(process, home, is_waiting: true)
    press(process, "t\r{erase}{home}\r")
    expect_next(process, grandpa)
  })
}

test "he can go back to the only light question, and take it" with scenarios {
  on_machine(() => {
    process = start_recording()
    press(process, "nnnnn")
    expect_next(process, home)
    press(process, "b")
    expect_next(process, "What made you laugh?", is_waiting: true)
    press(process, "\r")
    expect_next(process, home)
    expect saved_index().ends_with("Question  What made you laugh?\n")
  })
}

test "the question waits through the start, and a restart forgets it and the passes"
    with scenarios {
  on_machine(() => {
    write_file("q.csv", life_csv)
    first = launch()
    press(first, "nnb\r")
    expect_next(first, school, is_waiting: true)
    stop(first, :kill)

    second = carry_on()
    wait(500ms)
    expect_next(second, home)
    press_until(second, "b", "Nothing to go back to.")
  })
}

// Presses o at 0:01:00, and opens that story's form.
fn open_form() -> HostProcess {
  process = start_recording()
  wait(1m)
  press_until(process, "ot\r", "Her story at 0:01:00")
  process
}

test "Option-Backspace deletes a word in the form" with scenarios {
  on_machine(() => {
    process = open_form()
    press(process, "The flod", 1s)
    press(process, "\x1b\x7f", 1s)
    press(process, "flood and the next spring\r", 1s)
    expect index_lines()
      == ["Sitting 1", "0:00:00  Start", "0:01:00  Story  The flood and the next spring"]
  })
}

test "Option with a letter does nothing in the form, and is Esc and that key elsewhere"
    with scenarios {
  on_machine(() => {
    process = open_form()
    before = saved_index()
    process.type_text("The flood")
    for key in "bfpxo ".chars {
      press(process, "\x1b{key}")
      expect screen(process).contains("Title   The flood\n")
    }

    press(process, "\x1b")
    expect screen(process).contains("1 story is still untitled.")
    expect saved_index() == before
    press_until(process, "s", "So far")
    press(process, "\x1b ")
    expect_next(process, home)
    expect saved_index() == before + "0:01:04  * Good moment\n"
  })
}

// What a terminal sends for each key: any ASCII character, or one of these.
const longer_keys: List<Text> = [
  "é",
  up,
  down,
  left,
  "\x1bOC",
  "\x1b[H",
  shift_tab,
  "\x1b[3~",
  "\x1bOP",
]

fn every_key() -> List<Text> {
  List.filled_by(128, code => "{Char(u8(code))}") + longer_keys
}

// Some terminals send the second for Backspace.
const backspaces: List<Text> = ["\x7f", "\x08"]

test "with any key, Option leaves the form as it was, but for the word that Backspace deletes"
    with scenarios {
  is_selected = each(false, true)
  on_machine(() => {
    process = open_form()
    before = saved_marks()
    process.type_text(if is_selected { "was school{down}" } else { "was school" })
    for key in every_key().filter(key => not backspaces.has(key)) {
      press(process, "\x1b" + key)
      shown = screen(process)
      expect shown.contains("Title   was school\n") and shown.contains("› ") == is_selected
      expect saved_marks() == before
    }

    // The cursor goes back over "ol".
    press_until(process, "{left}{left}\x1b{each(backspaces)}co\r", "Described.")
    expect saved_index().ends_with("0:01:00  Story  was cool\n")
  })
}

const other_pages: List<Text> = ["", "p", "s", "t", "q"]
const page_keys: List<Text> = other_keys + ["O", "c", "e", "\x1b", "\x7f"]

type KeyPicks = List<(u8, u8)> where it.size <= 4

test "outside the form, Esc and a key do the same together as apart" (picks: KeyPicks)
    with scenarios {
  sim.set_max_delay(0s)
  on_machine(() => {
    both = ["apart", "together"].map(name => start_command("q.csv {name}", has_terminal: true))
    (apart, together) = (both[0], both[1])
    for process in both { process.type_text("\ron") }
    for (page, pick) in picks {
      key = page_keys[Int(pick) % page_keys.size]
      for process in both { process.type_text(other_pages[Int(page) % other_pages.size]) }

      // Esc and O may begin an arrow key, so the program waits that long for the rest.
      lag = if key == "O" { 50ms } else { 0s }
      press(apart, "\x1b", 400ms)
      press(together, "\x1b" + key, lag)
      press(apart, key, 300ms - lag)
      expect together.exit_code() == apart.exit_code()
      if apart.exit_code() is not none { return }
      expect read_file("together/index.txt") == read_file("apart/index.txt")
      expect screen(together) == screen(apart)
      for process in both { process.type_text("\x1b") }
      wait(300ms)
    }
  })
}

const soldiers_csv = """
  question,years,topics,people,weight,minutes
  The soldiers?,1944-1950,the war,,difficult,1
  School?,1960,school,,medium,5
  Home?,1900,home,,medium,5
  Laugh?,,,,light,3
  """

// Returns at 0:00:58.1. "The soldiers?" is next until 0:01:00, and the close begins at 0:02:00.
fn wait_with_soldiers_next() -> HostProcess {
  sim.set_max_delay(0s)
  write_file("q.csv", soldiers_csv)
  process = start_program("--minutes 12")
  press_until(process, "", "Next")
  press(process, "\r\r", 58s + 100ms)
  expect screen(process).contains("│ The soldiers?")
  process
}

test "after a stall, Enter and x act on the question that he saw" with scenarios {
  (keys, stall, line) = each(
    ("\r", 3s, "0:01:01  Question  The soldiers? [1944–1950, the war]\n"),
    ("x", 3s, "0:01:01  Declined  the war\n"),
    ("\r", 67s, ""),
    ("x", 67s, "0:02:05  Declined  the war\n"),
  )
  is_late = each(false, true)
  on_machine(() => {
    process = wait_with_soldiers_next()
    before = saved_index()
    press_in_stall(process, keys, stall, is_late)
    expect saved_index() == before + line
    expect screen(process).contains("The closing minutes have begun.") == line.is_empty()
  })
}

test "slow saves don't let a new suggestion in ahead of a key that was typed before it"
    with scenarios {
  on_machine(() => {
    process = wait_with_soldiers_next()
    main_host().set_disk_fault(:slow(200ms))
    wait(1s + 500ms)
    press(process, " ", 100ms)
    press(process, " ", 100ms)
    press(process, "  \r", 20s)
    expect saved_index().ends_with("Question  The soldiers? [1944–1950, the war]\n")
    expect not saved_index().contains("0:00:59  Question")
  })
}

test "once the new suggestion has been shown, Enter takes it" with scenarios {
  on_machine(() => {
    process = wait_with_soldiers_next()
    press_in_stall(process, "", 3s)
    expect screen(process).contains("│ Home?")
    press(process, "\r")
    expect_next(process, "Laugh?")
    expect saved_index().ends_with("0:01:01  Question  Home? [1900, home]\n")
  })
}

test "n and Enter, typed ahead in a stall, take the second question" with scenarios {
  on_machine(() => {
    press_in_stall(start_recording(), "n\r", 1s)
    expect saved_index().ends_with("0:00:01  Question  {school} [1945–1954, school]\n")
  })
}

// With a plan of 20 minutes, one of the difficult questions runs out of time in each minute.
fn write_expiring_questions() {
  rows = List.filled_by(9, n => "Hard {n}?,,,difficult,{9 - n}\nPlain {n}?,,,medium,{9 - n}\n")
  lights = List.filled_by(3, n => "Light {n}?,,,light,5\n")
  write_file("q.csv", "question,years,people,weight,minutes\n" + (rows + lights).join(""))
}

// None of these has any bearing on the suggestion, and each ends on the main page.
const detours: List<Text> = ["", " ", "pp", "ss", "qn", "t\x1b{up}"]

// `page` is open for `seconds_away` before the stall, and `back` closes it.
table Absence | page: Str | back: Str {
  watching    | ""        | ""
  listing     | "s"       | "s"
  ending      | "q"       | "n"
}

type Stall { absence: Absence, seconds_away: u8, seconds: u8, detour: u8, is_declining: Bool }
type Stalls = List<Stall> where it.size <= 5

test "whatever time has done since, Enter and x act on the question that he last saw" (
  stalls: Stalls,
) with scenarios {
  sim.set_max_delay(0s)
  on_machine(() => {
    write_expiring_questions()
    process = start_program("--minutes 20")
    press(process, "\r\r")
    for stall in stalls {
      seen = screen(process).cut_text("│ ").1?.cut('?').0 else panic("nothing is under Next")
      if stall.absence is not :watching {
        press(process, stall.absence.page, 1s + 1s * Int(stall.seconds_away))
      }

      before = index_lines().size
      keys = stall.absence.back + detours[Int(stall.detour) % detours.size]
      last_key = if stall.is_declining { "x" } else { "\r" }
      press_in_stall(process, keys + last_key, 1s + 1s * Int(stall.seconds))

      added =
        index_lines()[before..].filter(line => line.ends_with("?")).map(line => copy line[9..])
      is_too_late = seen.starts_with("Hard") and screen(process).contains("Closing ·")
      expect added == match (stall.is_declining, is_too_late) {
        (true, _) => ["Declined  {seen}?"]
        (false, false) => ["Question  {seen}?"]
        (false, true) => []
      }

      // He looks and types in the middle of a second, so never just as the suggestion changes.
      wait(800ms)
    }
  })
}
