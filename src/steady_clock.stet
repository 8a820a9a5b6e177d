// A clock that keeps pace with the recorder, which runs on whatever this computer does.
import unix { Process }

// A smaller change in the lead comes from reading the computer's two clocks one after the other.
const smallest_change = 500ms

// `wall` and `uptime` are what the computer's clocks said at the last reading.
pub type SteadyClock { pub readonly now: Moment, wall: Moment, uptime: Duration }

// Starts `lead` ahead of the time of day, or at `earliest` if the computer's clock has been set
// back past that.
pub fn SteadyClock.new(earliest: Moment?, lead: Duration = 0s) -> SteadyClock {
  wall = Clock.now()
  now = wall + lead
  SteadyClock { now: max(now, earliest else now), wall, uptime: read_uptime() }
}

// This clock runs ahead of the computer's once that has been set back, and behind it once that has
// been set forward. A run that carries on a sitting needs the same lead, or its times would shift.
pub fn SteadyClock.lead(self) -> Duration { @now - @wall }

pub fn is_same_lead(a: Duration, b: Duration) -> Bool { (a - b).abs() < smallest_change }

pub fn SteadyClock.read(edit self) -> Moment {
  (wall, uptime) = (Clock.now(), read_uptime())
  @now += uptime - @uptime
  (@wall, @uptime) = (wall, uptime)
  @now
}

// The time of day can be set, and `Clock.monotonic` can stand still while a laptop sleeps, as it
// may in a long story. This clock does neither.
fn read_uptime() -> Duration { 1us * (Process.read_clock(:since_boot) / 1000) }
