// A question and its tags.
import ./subject { Subject }

// A year has four digits, so that "55" isn't taken for a year in the first century.
pub type Year = Int where 1000 <= it <= 9999

// Both ends are included.
pub data Years { first: Year, last: Year } where first <= last

pub type Weight = light | medium | difficult
pub type Minutes = Int where it >= 1

pub data Question {
  text: Text,
  years: Years? = none,
  topics: List<Subject> = [],
  people: List<Subject> = [],
  weight: Weight,
  // How long the answer is likely to take.
  minutes: Minutes,
}

// A lone topic that repeats the question is the same as none, and journal.json can't tell them
// apart. So the questions file and the journal are both read through this.
pub fn Question.new(
  take text: Text,
  years: Years?,
  take topics: List<Subject>,
  take people: List<Subject>,
  weight: Weight,
  minutes: Minutes,
) -> Question {
  if topics is [only] and only.name == text { topics.clear() }
  Question { text, years, topics, people, weight, minutes }
}

pub fn Question.subjects(self) -> List<Subject> { subject.all_of(@text, @topics, @people) }

// A question is known by its words, so that the file can be reordered between sittings.
pub fn Question.key(self) -> Text { Subject(@text).key() }

pub fn Question.length(self) -> Duration { 1m * @minutes }

pub fn Years.count(self) -> Int { @last - @first + 1 }
pub fn Years.has(self, year: Int) -> Bool { @first <= year <= @last }
pub fn Years.overlaps(self, other: Years) -> Bool { @first <= other.last and other.first <= @last }

pub fn Years.count_shared(self, other: Years) -> Int {
  max(min(@last, other.last) - max(@first, other.first) + 1, 0)
}

pub fn Years.label(self) -> Text {
  if @first == @last { "{@first}" } else { "{@first}–{@last}" }
}

// A question as journal.json has it. Older builds saved no `people_count`, so their people are read
// as topics.
pub data SavedQuestion {
  text: Text,
  years: Years? = none,
  // Its topics, and then its people.
  subjects: List<Subject> = [],
  people_count: Size = 0,
  weight: Weight,
  minutes: Minutes,
} where people_count <= subjects.size

pub Question is StandIn {
  fn stand_in(self) -> SavedQuestion {
    SavedQuestion {
      text: @text,
      years: @years,
      subjects: @subjects(),
      people_count: @people.size,
      weight: @weight,
      minutes: @minutes,
    }
  }

  fn from_stand_in(take saved: SavedQuestion) -> Question? {
    SavedQuestion { text, years, subjects, people_count, weight, minutes } = take saved
    first_person = subjects.size - people_count
    Question(text, years, subjects[..first_person], subjects[first_person..], weight, minutes)
  }
}
