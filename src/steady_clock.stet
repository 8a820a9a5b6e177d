// A clock that keeps pace with the recorder, which runs on whatever this computer does.

// A smaller difference between the computer's two clocks comes from reading them one after the
// other.
const shortest_sleep = 500ms

// `wall` and `monotonic` are what the computer's clocks said at the last reading.
pub type SteadyClock { pub readonly now: Moment, wall: Moment, monotonic: MonotonicTime }

// Starts `lead` ahead of the time of day, or at `earliest` if the computer's clock has been set
// back past that.
pub fn SteadyClock.new(earliest: Moment?, lead: Duration = 0s) -> SteadyClock {
  wall = Clock.now()
  now = wall + lead
  SteadyClock { now: max(now, earliest else now), wall, monotonic: Clock.monotonic() }
}

// This clock runs ahead of the computer's once that has been set back. A run that carries on a
// sitting needs the same lead, or it would lose that much of the recording.
pub fn SteadyClock.lead(self) -> Duration { @now - @wall }

pub fn SteadyClock.still_leads_by(self, lead: Duration) -> Bool {
  (@lead() - lead).abs() < shortest_sleep
}

pub fn SteadyClock.read(edit self) -> Moment {
  (wall, monotonic) = (Clock.now(), Clock.monotonic())
  @now += time_passed(wall - @wall, monotonic - @monotonic)
  (@wall, @monotonic) = (wall, monotonic)
  @now
}

// The wall clock can be set back, and the monotonic one can stand still while a laptop sleeps, as
// it may in a long story. So a leap forward is taken for sleep, and a leap back is ignored.
fn time_passed(by_wall: Duration, by_monotonic: Duration) -> Duration {
  if by_wall - by_monotonic >= shortest_sleep { by_wall } else { by_monotonic }
}
