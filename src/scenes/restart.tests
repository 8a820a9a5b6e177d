// A run that opens on an unfinished sitting asks whether it's the same recording.
import sim
import server/scenarios { HostProcess, main_host, read_file, wait }
import ../screen_helpers { recorder_question }
import ./machine {
  Exit, carry_on, index_lines, launch, leave, mark_at_five_minutes, on_machine, other_keys, press,
  press_until, saved_index, saved_marks, screen, sitting_dates, start_program, stop,
}

// Takes a question at 0:00:40, and marks a good moment at 0:05:40.
fn ask_and_mark() -> HostProcess {
  sim.set_max_delay(0s)
  process = launch()
  press(process, "\r", 40s + 25ms)
  press(process, "\r", 5m)
  press(process, " ", 100ms)
  expect saved_index().ends_with("0:05:40  * Good moment\n")
  process
}

test "a new recording isn't timed as part of last week's unfinished sitting" with scenarios {
  on_machine(() => {
    stop(ask_and_mark(), :ctrl_c)
    wait(168h)
    before = saved_index()
    process = start_program("--minutes 30")
    press(process, "\r pdx")
    asking = screen(process)
    expect saved_index() == before
    expect asking.contains(recorder_question)
    expect asking.contains("Sitting 1, 2027-03-01") and asking.contains("0:05:40")

    press(process, "e")
    waiting = screen(process)
    expect saved_index() == before + "0:05:40  End not marked\n"
    expect waiting.contains("Sitting 2") and waiting.contains("30 min left")
    expect waiting.contains("Press Enter as you start the recorder.")

    press_until(process, "\r", "Recording")
    expect sitting_dates() == ["2027-03-01", "2027-03-08"]
    expect saved_index().ends_with("0:00:00  Start\n")
    for _ in 0..3 {
      press(process, "n")
      expect not screen(process).contains("First school?")
    }
  })
}

test "the time before he answers c counts like the time away" with scenarios {
  on_machine(() => {
    stop(ask_and_mark(), :ctrl_c)
    wait(2m)
    before = saved_index()
    process = start_program("--minutes 30")
    wait(10s)
    press(process, "c ")
    expect screen(process).contains("53 min left")
    expect saved_index() == before + "0:07:50  * Good moment\n"
  })
}

test "after q he's asked again, and a sitting that was paused carries on paused" with scenarios {
  on_machine(() => {
    first = ask_and_mark()
    wait(20s)
    press_until(first, "p", "PAUSED at 0:06:00")
    stop(first, :kill)
    wait(24h)
    before = saved_index()

    second = start_program()
    press_until(second, "", recorder_question)
    second.type_text("q")
    expect second.wait_for_exit(1s) == 0
    expect screen(carry_on()).contains("PAUSED at 0:06:00")
    expect saved_index() == before
  })
}

test "after e, the next sitting has the computer's date, though the clock was put right"
    with scenarios {
  on_machine(() => {
    main_host().move_clock(24h * 366)
    stop(ask_and_mark(), :kill)
    main_host().move_clock(-24h * 366)
    press_until(start_program(), "e\r", "Recording 0:00:00")
    expect sitting_dates() == ["2028-03-01", "2027-03-01"]
  })
}

// For each run, the hours since the last one and the places of its keys in `other_keys`.
type Visits = List<(u8, List<u8>)> where it.size <= 3

test "no other key, in any number of runs, adds to an unfinished sitting" (
  is_paused: Bool,
  visits: Visits,
) with scenarios {
  on_machine(() => {
    var process = launch()
    press(process, if is_paused { "\r\rxp" } else { "\r\rx" })
    before = saved_marks()
    for (hours, picks) in visits {
      stop(process, :kill)
      wait(1s + 1h * Int(hours))
      process = start_program()
      keys = picks.map(pick => other_keys[Int(pick) % other_keys.size]).join("")
      press(process, keys)
      expect saved_marks() == before
    }
  })
}

test "looking at an unfinished sitting while the clock is behind shifts nothing" with scenarios {
  exit = each(Exit.all)
  on_machine(() => {
    leave(mark_at_five_minutes(), :ctrl_c)
    main_host().move_clock(-1h - 5m)
    looking = start_program()
    wait(500ms)
    expect screen(looking).contains(recorder_question)
    leave(looking, exit)
    main_host().move_clock(1h + 5m)
    wait(2m - 3s)
    press(carry_on(), " ", 1s)
    expect index_lines().last() == "0:07:00  * Good moment"
  })
}

// A run in which he never answers. The clock is wrong before it, and is set again during it.
type Look { minutes_out: i8, minutes_set: i8, exit: Exit }
type Looks = List<Look> where it.size <= 3

test "runs in which he doesn't answer leave the journal and later times as they were" (
  hours_set_in_sitting: i8,
  looks: Looks,
) with scenarios {
  on_machine(() => {
    first = mark_at_five_minutes()
    marked_at = Clock.monotonic()
    main_host().move_clock(1h * Int(hours_set_in_sitting))
    wait(1s)
    leave(first, :kill)
    before = read_file("gran/journal.json")
    for look in looks {
      main_host().move_clock(1m * Int(look.minutes_out))
      process = start_program()
      wait(1s)
      main_host().move_clock(1m * Int(look.minutes_set))
      wait(1s)
      leave(process, look.exit)
      main_host().move_clock(-1m * (Int(look.minutes_out) + Int(look.minutes_set)))
      expect read_file("gran/journal.json") == before
    }

    wait(marked_at + 2m - Clock.monotonic())
    press(carry_on(), " ", 1s)
    expect index_lines().last() == "0:07:00  * Good moment"
  })
}
