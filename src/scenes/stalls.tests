// When the program is held up, the keys still act on the question that he saw.
import sim
import server/scenarios { HostProcess, main_host, wait, write_file }
import ../screen_helpers { up }
import ./machine {
  expect_next, home, index_lines, on_machine, press, press_in_stall, press_until, saved_index,
  school, screen, start_program, start_recording,
}

const soldiers_csv = """
  question,years,topics,people,weight,minutes
  The soldiers?,1944-1950,the war,,difficult,1
  School?,1960,school,,medium,5
  Home?,1900,home,,medium,5
  Laugh?,,,,light,3
  """

// Returns at 0:00:58.1. "The soldiers?" is next until 0:01:00, and the close begins at 0:02:00.
fn wait_with_soldiers_next() -> HostProcess {
  sim.set_max_delay(0s)
  write_file("q.csv", soldiers_csv)
  process = start_program("--minutes 12")
  press_until(process, "", "Next")
  press(process, "\r\r", 58s + 100ms)
  expect screen(process).contains("│ The soldiers?")
  process
}

test "after a stall, Enter and x act on the question that he saw" with scenarios {
  (keys, stall, line) = each(
    ("\r", 3s, "0:01:01  Question  The soldiers? [1944–1950, the war]\n"),
    ("x", 3s, "0:01:01  Declined  the war\n"),
    ("\r", 67s, ""),
    ("x", 67s, "0:02:05  Declined  the war\n"),
  )
  is_late = each(false, true)
  on_machine(() => {
    process = wait_with_soldiers_next()
    before = saved_index()
    press_in_stall(process, keys, stall, is_late)
    expect saved_index() == before + line
    expect screen(process).contains("The closing minutes have begun.") == line.is_empty()
  })
}

test "slow saves don't let a new suggestion in ahead of a key that was typed before it"
    with scenarios {
  on_machine(() => {
    process = wait_with_soldiers_next()
    main_host().set_disk_fault(:slow(200ms))
    wait(1s + 500ms)
    press(process, " ", 100ms)
    press(process, " ", 100ms)
    press(process, "  \r", 20s)
    expect saved_index().ends_with("Question  The soldiers? [1944–1950, the war]\n")
    expect not saved_index().contains("0:00:59  Question")
  })
}

test "once the new suggestion has been shown, Enter takes it" with scenarios {
  on_machine(() => {
    process = wait_with_soldiers_next()
    press_in_stall(process, "", 3s)
    expect screen(process).contains("│ Home?")
    press(process, "\r")
    expect_next(process, "Laugh?")
    expect saved_index().ends_with("0:01:01  Question  Home? [1900, home]\n")
  })
}

test "n and Enter, typed ahead in a stall, take the second question" with scenarios {
  on_machine(() => {
    press_in_stall(start_recording(), "n\r", 1s)
    expect saved_index().ends_with("0:00:01  Question  {school} [1945–1954, school]\n")
  })
}

// With a plan of 20 minutes, one of the difficult questions runs out of time in each minute.
fn write_expiring_questions() {
  rows = List.filled_by(9, n => "Hard {n}?,,,difficult,{9 - n}\nPlain {n}?,,,medium,{9 - n}\n")
  lights = List.filled_by(3, n => "Light {n}?,,,light,5\n")
  write_file("q.csv", "question,years,people,weight,minutes\n" + (rows + lights).join(""))
}

// None of these has any bearing on the suggestion, and each ends on the main page.
const detours: List<Text> = ["", " ", "pp", "ss", "qn", "t\x1b{up}"]

// `page` is open for `seconds_away` before the stall, and `back` closes it.
table Absence | page: Str | back: Str {
  watching    | ""        | ""
  listing     | "s"       | "s"
  ending      | "q"       | "n"
}

type Stall { absence: Absence, seconds_away: u8, seconds: u8, detour: u8, is_declining: Bool }
type Stalls = List<Stall> where it.size <= 5

test "whatever time has done since, Enter and x act on the question that he last saw" (
  stalls: Stalls,
) with scenarios {
  sim.set_max_delay(0s)
  on_machine(() => {
    write_expiring_questions()
    process = start_program("--minutes 20")
    press(process, "\r\r")
    for stall in stalls {
      seen = screen(process).cut_text("│ ").1?.cut('?').0 else panic("nothing is under Next")
      if stall.absence is not :watching {
        press(process, stall.absence.page, 1s + 1s * Int(stall.seconds_away))
      }

      before = index_lines().size
      keys = stall.absence.back + detours[Int(stall.detour) % detours.size]
      last_key = if stall.is_declining { "x" } else { "\r" }
      press_in_stall(process, keys + last_key, 1s + 1s * Int(stall.seconds))

      added =
        index_lines()[before..].filter(line => line.ends_with("?")).map(line => copy line[9..])
      is_too_late = seen.starts_with("Hard") and screen(process).contains("Closing ·")
      expect added == match (stall.is_declining, is_too_late) {
        (true, _) => ["Declined  {seen}?"]
        (false, false) => ["Question  {seen}?"]
        (false, true) => []
      }

      // He looks and types in the middle of a second, so never just as the suggestion changes.
      wait(800ms)
    }
  })
}
