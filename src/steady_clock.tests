import tasks
import unix { FakeProcess }

with Process = FakeProcess.new()

test "time that the laptop slept through counts" {
  run_as_written()
  var clock = SteadyClock(none)
  start = clock.now
  Process.time_asleep += 10m
  expect clock.read() == start + 10m
}

test "a clock that starts ahead of the wall keeps pace with it" {
  run_as_written()  // A late wake would rightly give a later time.
  ahead = Clock.now() + 1h
  var clock = SteadyClock(ahead)
  _ = tasks.sleep(5s)
  expect clock.read() == ahead + 5s
}
