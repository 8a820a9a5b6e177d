import tasks

test "time that the laptop slept through counts" { expect time_passed(10m, 1s) == 10m }
test "setting the clock back doesn't" { expect time_passed(1s - 1h, 1s) == 1s }
test "jitter between the two clocks doesn't add up" { expect time_passed(1001ms, 1s) == 1s }

test "a clock that starts ahead of the wall keeps pace with it" {
  run_as_written()  // A late wake would rightly give a later time.
  ahead = Clock.now() + 1h
  var clock = SteadyClock(ahead)
  _ = tasks.sleep(5s)
  expect clock.read() == ahead + 5s
}
