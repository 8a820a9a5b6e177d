// Setting the computer's clock moves no mark, and misdates no later sitting.
import tasks
import time
import server/scenarios { main_host, wait }
import ./machine {
  carry_on, finish, launch, leave, mark_at_five_minutes, on_machine, press_until, sitting_dates,
  stop,
}

fn move_date(edit today: Moment, days: Int) {
  main_host().move_clock(24h * days)
  today += 24h * days
}

test "setting the computer's clock back doesn't move a mark" with scenarios {
  on_machine(() => {
    process = launch()
    press_until(process, "\r", "Recording")
    main_host().move_clock(-1h)
    _ = tasks.sleep(5s)
    press_until(process, " ", "Good moment at 0:00:05")
  })
}

test "setting the computer's clock forward doesn't move a mark" with scenarios {
  on_machine(() => {
    process = launch()
    press_until(process, "\r", "Recording")
    main_host().move_clock(1h)
    _ = tasks.sleep(5s)
    press_until(process, " ", "Good moment at 0:00:05")
  })
}

test "a clock that was set back doesn't move the marks after a kill either" with scenarios {
  on_machine(() => {
    first = launch()
    press_until(first, "\r", "Recording")
    main_host().move_clock(-1h)
    _ = tasks.sleep(5s)
    stop(first, :kill)
    _ = tasks.sleep(3m)
    press_until(carry_on(), " ", "Good moment at 0:03:05")
  })
}

test "once he has answered c, setting the clock does no harm, even while he's asked again"
    with scenarios {
  on_machine(() => {
    first = mark_at_five_minutes()
    marked_at = Clock.monotonic()
    leave(first, :kill)
    process = carry_on()
    wait(each(1s, 4h))
    main_host().move_clock(each(-1h, 1h))
    wait(1s)
    leave(process, :kill)
    wait(marked_at + 5h - Clock.monotonic())
    press_until(carry_on(), " ", "Good moment at 5:05:00")
  })
}

test "a sitting on a computer with the wrong year doesn't misdate the next one" with scenarios {
  on_machine(() => {
    main_host().move_clock(24h * 366)
    first = launch()
    finish(first, "\rqy")
    main_host().move_clock(-24h * 366)
    press_until(launch(), "\r", "Recording")
    expect sitting_dates() == ["2028-03-01", "2027-03-01"]
  })
}

// For each sitting, the days that the clock is moved by before the run, before Enter and after it.
type DateChanges = List<(i8, i8, i8)> where it.size <= 4

test "each sitting has the date that the computer had at its start" (changes: DateChanges)
    with scenarios {
  on_machine(() => {
    var today = Clock.now(), expected = List<Text>()
    for (before_run, before_start, after_start) in changes {
      move_date(edit today, before_run)
      process = launch()
      move_date(edit today, before_start)
      press_until(process, "\r", "Recording")
      expected.push("{time.date(today)}")
      move_date(edit today, after_start)
      finish(process)
      expect sitting_dates() == expected
    }
  })
}
