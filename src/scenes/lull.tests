// After three hours without a key, the program asks whether it's the same recording.
import sim
import server/scenarios { main_host, wait }
import ../screen_helpers { ctrl_g, ctrl_p, down, left, recorder_question, up }
import ./machine {
  finish, home, index_lines, launch, mark_at_five_minutes, on_machine, press, press_in_stall,
  press_until, saved_index, saved_marks, screen, sitting_dates, start_program, start_recording,
}

test "after a week's sleep, Enter marks nothing, and he's asked about the recording"
    with scenarios {
  on_machine(() => {
    process = mark_at_five_minutes()
    before = saved_index()
    press_in_stall(process, "\r", 168h)
    expect saved_index() == before
    asking = screen(process)
    expect asking.contains(recorder_question)
    expect asking.contains("Sitting 1, 2027-03-01") and asking.contains("0:05:00")

    press(process, "e", 1s)
    press(process, "\r", 1m + 25ms)
    press(process, "\r", 1s)
    expect sitting_dates() == ["2027-03-01", "2027-03-08"]
    expect index_lines()[3..] == [
      "0:05:00  End not marked",
      "Sitting 2",
      "0:00:00  Start",
      "0:01:00  Question  {home} [1940–1944",
    ]
  })
}

test "he's asked after three hours without a key, and c brings the form back" with scenarios {
  on_machine(() => {
    process = mark_at_five_minutes()
    wait(2h + 59m)
    press(process, " o", 1m)
    press(process, "pt\rThe fl", 3h + 1m)
    expect saved_index()
      .ends_with("3:04:00  * Good moment\n3:04:00  Story  (untitled)\n3:05:00  Pause\n")
    expect screen(process).contains(recorder_question)

    press_until(process, "c", "Title   The fl\n")
    main_host().move_clock(24h)
    wait(500ms)
    expect screen(process).contains("PAUSED at 3:05:00")
    press_until(process, "ood", "Title   The flood\n")
  })
}

// The keys that open each page, and move its selection or its cursor from where it starts.
const page_openings: List<Text> = ["", "s{down}", "t{up}", "q", "t\rThe\t1950{left}"]
const waking_keys: List<Text> = ["\r", " ", "c", "e", "q", "y", ctrl_g, ctrl_p, "\x1b", "\x1be"]

// A time with no key, which is about three hours and `seconds_over`.
type Lull {
  page: u8,
  seconds_over: i8,
  is_paused: Bool,
  is_asleep: Bool,
  clock_set_by_hours: i8,
  keys_on_waking: List<u8>,
}

type Lulls = List<Lull> where it.size <= 3

test "on any page, three hours without a key stop all marks until he answers" (lulls: Lulls)
    with scenarios {
  set_time_limit(120s)
  sim.set_max_delay(0s)
  on_machine(() => {
    process = launch()
    press(process, "\roo", 1s)
    for lull in lulls {
      opening = page_openings[Int(lull.page) % page_openings.size]
      press(process, if lull.is_paused { "p" + opening } else { opening }, 100ms)
      (left_as, marks) = (screen(process), saved_marks())
      main_host().move_clock(1h * Int(lull.clock_set_by_hours))

      is_long = lull.seconds_over >= 0
      length = 3h + 1s * Int(lull.seconds_over)
      keys = lull.keys_on_waking.map(pick => waking_keys[Int(pick) % waking_keys.size]).join("")
      if lull.is_asleep {
        press_in_stall(process, if is_long { keys } else { "" }, length)
      } else {
        wait(length)
      }

      wait(500ms)
      expect saved_marks() == marks and screen(process).contains(recorder_question) == is_long
      if is_long {
        press(process, "\r {ctrl_g}{ctrl_p}{down}\t\x1b\x7f")
        expect screen(process).contains(recorder_question)
        press(process, "c")
        expect not screen(process).contains(recorder_question)
        expect saved_marks() == marks
        if lull.is_paused { expect screen(process) == left_as }
      }

      if opening.contains("1950") { press_until(process, "6", "Years   19560\n") }
      press_until(
        process,
        if lull.is_paused { "{ctrl_p}{ctrl_g}" } else { ctrl_g },
        "Good moment at",
      )
      press(process, "\x1b")
      expect screen(process).contains("Next") and saved_marks() != marks
    }
  })
}

test "after three hours, q drops the form, and the next run asks again" with scenarios {
  on_machine(() => {
    first = start_recording()
    wait(1m)
    press(first, "ot\rThe fl", 3h + 1m)
    expect screen(first).contains(recorder_question)
    finish(first, "q")
    expect saved_index().ends_with("0:01:00  Story  (untitled)\n")

    second = start_program()
    press_until(second, "", recorder_question)
    expect screen(second).contains("Its last mark is at 0:01:00")
    press_until(second, "c", "Carrying on an unfinished sitting.")
    press_until(second, "t\r", "Her story at 0:01:00")
    expect screen(second).lines().any(line => line.trim() == "Title")
  })
}

test "after three hours, c leaves the last notice as it was" with scenarios {
  on_machine(() => {
    process = start_recording()
    wait(1m)
    press(process, " ", 3h + 1m)
    expect screen(process).contains(recorder_question)
    press_until(process, "c", "★ Good moment at 0:01:00")
    expect not screen(process).contains("Carrying on")
  })
}
