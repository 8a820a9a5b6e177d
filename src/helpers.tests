// Short ways to build values in tests.
import ./description { Description }
import ./journal { Event, Journal, Plan }
import ./question { Minutes, Question, Weight, Year, Years }
import ./subject { Subject }

pub const hour = Plan { minutes: 60, closing_minutes: 10 }

pub fn at(time: Duration) -> Moment { Moment.epoch() + time }

pub fn journal_of(events: [(Duration, Event)]) -> Journal {
  var log = Journal.new()
  for (time, event) in events {
    if not log.add(event, at(time)) { panic("the event at {time} was refused") }
  }

  log
}

pub fn about(topic: Str, weight: Weight = :medium, minutes: Minutes = 5) -> Question {
  Question { text: "{topic}?", topics: [Subject(topic)], weight, minutes }
}

pub fn dated(first: Year, last: Year, weight: Weight = :medium) -> Question {
  Question { ..about("{first}", weight), years: Years { first, last } }
}

pub fn story_on(title: Str, topics: [Str] = []) -> Description {
  Description { title, topics: topics.map(name => Subject(name)) }
}

pub fn answers(asked: [Question]) -> List<Description> { asked.map(each => Description.of(each)) }

// Josef comes up in two of these.
pub fn family_questions() -> List<Question> {
  [
    Question { ..about("school"), years: Years { first: 1930, last: 1935 } },
    Question {
      ..about("war", :difficult),
      years: Years { first: 1944, last: 1945 },
      people: [Subject("Josef")],
    },
    Question { ..about("work"), years: Years { first: 1950, last: 1959 } },
    Question { ..about("play", :light), people: [Subject("Josef")] },
    about("songs", :light),
  ]
}
