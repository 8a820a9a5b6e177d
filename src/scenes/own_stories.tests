// Marking, describing and declining a story of her own.
import sim
import server/scenarios { HostProcess, read_file, wait, write_file }
import ../screen_helpers { ctrl_g, ctrl_p, down, erase, nothing_closed, single_spaced, up }
import ./machine {
  add_note, carry_on, edited_copies, finish, grandpa, index_lines, launch, life_csv, on_machine,
  press, press_until, saved_index, screen, start_recording, stop,
}

const life_with_war_csv = life_csv.replace(
  "What was your first job?,1960-1970,work,,medium",
  "How did Josef die?,1945,the war,Josef,difficult",
)

// Takes the first question at 0:00:10, presses o at 0:04:10, and returns at 0:04:20.
fn begin_own_story() -> HostProcess {
  sim.set_max_delay(0s)
  write_file("q.csv", life_with_war_csv)
  process = launch()
  press(process, "\r", 10s + 25ms)
  press(process, "\r", 4m)
  press(process, "o", 10s)
  expect screen(process).contains("│ What was school like?")
  process
}

// Declines the untitled story at 0:04:30, ends the sitting and runs again.
fn decline_untitled_story() -> HostProcess {
  first = begin_own_story()
  wait(10s)
  press_until(first, "d", nothing_closed)
  finish(first)
  launch()
}

// Presses n until every question that can be offered has been.
fn can_reach(process: HostProcess, question: Str) -> Bool {
  screens = List.filled_by(20, _ => {
    press(process, "n")
    screen(process)
  })

  screens.any(shown => shown.contains("│ {question}"))
}

test "a story of her own has its own clock, stars and line" with scenarios {
  on_machine(() => {
    process = begin_own_story()
    wait(40s)
    press(process, " ")
    shown = screen(process)
    expect shown.contains("Now 0:00:50 ★\n") and shown.contains("1 story is still untitled.")
    press_until(process, "po", "Nothing was marked. The recording is paused.")
    expect index_lines().last_items(3)
      == ["0:04:10  Story  (untitled)", "0:05:00  * Good moment", "0:05:00  Pause"]
  })
}

test "declining an untitled story closes nothing, and later runs warn of that" with scenarios {
  on_machine(() => {
    shown = screen(decline_untitled_story())
    expect saved_index().contains("0:04:30  Declined  (untitled)\n")
    expect shown.contains(nothing_closed) and shown.contains("Covered   home")
    expect not shown.contains("Declined")
  })
}

test "a described story fills its gap, outlasts a kill and can be described again" with scenarios {
  on_machine(() => {
    first = begin_own_story()
    wait(100s)
    press_until(first, "t\rThe flood\t1945-1954\tthe river\tFather\r", "│ {grandpa}")
    process = if each(true, false) {
      first
    } else {
      stop(first, :kill)
      carry_on()
    }

    expect screen(process).contains("│ How did you meet Grandpa?")
    expect screen(process).contains("Covered   the river, Father, home")
    expect saved_index().ends_with("0:04:10  Story  The flood [1945–1954, the river, Father]\n")
    press(process, "s")
    expect single_spaced(screen(process)).contains("1 story the river")
    press_until(process, "st\r\t{erase}1955-1959\r", "│ What was school like?")
    expect edited_copies().is_empty() and read_file("q.csv") == life_with_war_csv
  })
}

test "a story that's labeled with a question answers it, until its title changes" with scenarios {
  on_machine(() => {
    process = begin_own_story()
    press(process, "t\rMEET")
    listed = screen(process)
    expect listed.contains("How did you meet Grandpa?") and listed.count("?") == 1
    press_until(process, "{down}\r\r", "Described.")
    expect saved_index()
      .ends_with("0:04:10  Story  How did you meet Grandpa? [1958–1959, marriage, Grandpa]\n")
    expect not can_reach(process, "How did you meet Grandpa?")
    press_until(process, "t\r{erase}The dance\r", "Described.")
    expect can_reach(process, "How did you meet Grandpa?")
  })
}

test "describing a declined story closes each new subject, even between sittings" with scenarios {
  on_machine(() => {
    process = decline_untitled_story()
    press_until(process, "t\rThe cane\t\tschool\r", "│ How did you meet Grandpa?")
    expect not screen(process).contains(nothing_closed)
    expect saved_index().contains("0:04:30  Declined  school\n")

    press_until(process, "t\r\t\t{erase}teachers\r", "Won't suggest again: teachers")
    expect saved_index().contains("0:04:30  Declined  school, teachers\n")
    expect screen(process).contains("│ How did you meet Grandpa?")

    // Grandpa, home, Josef and marriage come first in the list.
    press_until(process, "s{down.repeat(4)}rs", "│ What was school like?")
    press_until(process, "s{down.repeat(5)}rs", "Reopened: teachers")
    press_until(process, "t\r\r", "Described.")
    expect not screen(process).contains("Declined") and edited_copies().is_empty()
  })
}

test "a declined subject that she raises herself stays declined" with scenarios {
  on_machine(() => {
    process = begin_own_story()
    press_until(process, "xt\rThe cane\t\tschool\r", "stays declined: school")
    expect saved_index().contains("0:04:10  Story  The cane [school]\n")
    expect not can_reach(process, "What was school like?")
  })
}

test "a difficult question doesn't follow a story that he describes as difficult" with scenarios {
  on_machine(() => {
    process = begin_own_story()
    press_until(process, "t\rThe farm\t1946-1959\r", "│ How did Josef die?")
    expect saved_index().ends_with("0:04:10  Story  The farm [1946–1959]\n")
    press_until(process, "t\r\t\t\t\t{erase}difficult\r", "│ What was school like?")
  })
}

test "in the form only Ctrl-G and Ctrl-P mark, and a mistake saves nothing" with scenarios {
  on_machine(() => {
    process = begin_own_story()
    before = saved_index()
    press(process, "t\rpond and old quarry box", 40s)
    expect saved_index() == before

    press(process, ctrl_g, 10s)
    press(process, ctrl_p, 2m)
    press(process, ctrl_p, 20s)
    press(process, ctrl_g, 1s)
    press_until(process, "\t53\r", "Nothing was saved: years must")
    expect screen(process).contains("Title   pond and old quarry box\n")
    expect screen(process).contains("Years   53\n")
    press_until(process, "\x1b", "1 story is still untitled.")
    expect saved_index()
      == before + "0:05:00  * Good moment\n0:05:10  Pause\n0:05:30  * Good moment\n"
  })
}

test "an earlier story is reworded in a later run, and his note is kept once" with scenarios {
  on_machine(() => {
    first = begin_own_story()
    wait(4m + 40s)
    finish(first, "oqy")

    process = launch()
    edited = add_note("Ask Mum about the flood")
    press_until(process, "t\r", "Her story at 0:09:00 in sitting 1")
    press_until(process, "\x1b", "Next")
    press_until(process, "t{up}\rThe flood\r", "Described.")
    expect saved_index().contains("0:04:10  Story  The flood\n0:09:00  Story  (untitled)\n")
    expect edited_copies() == [edited]
  })
}

test "describing a declined story again says which subjects stay closed, and which are new"
    with scenarios {
  on_machine(() => {
    process = start_recording()
    wait(1m)
    press(process, "ot\rThe cane\t\tschool\r", 1m)
    press(process, "dt\r\t\t, cane\r")
    expect screen(process)
      .contains("Described. Tagged, but stays declined: school. Won't suggest again: cane\n")
    expect saved_index()
      .ends_with("0:01:00  Story  The cane [school, cane]\n0:02:00  Declined  school, cane\n")
  })
}
