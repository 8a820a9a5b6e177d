// Short ways to build values in tests.
import ./journal { Event, Journal, Plan }

pub const hour = Plan { minutes: 60, closing_minutes: 10 }

pub fn at(time: Duration) -> Moment { Moment.epoch() + time }

pub fn journal_of(events: [(Duration, Event)]) -> Journal {
  var log = Journal.new()
  for (time, event) in events {
    if not log.add(event, at(time)) { panic("the event at {time} was refused") }
  }

  log
}
