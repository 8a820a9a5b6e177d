// A question and its tags.
import ./subject { Subject }

// A year has four digits, so that "55" isn't taken for a year in the first century.
pub type Year = Int where 1000 <= it <= 9999

// Both ends are included.
pub data Years { first: Year, last: Year } where first <= last

pub type Weight = light | medium | difficult
pub type Minutes = Int where it >= 1

pub data Question {
  text: Text,
  years: Years? = none,
  // Its topics, and then its people.
  subjects: List<Subject> = [],
  // How many of those are people. Older builds didn't save this.
  people_count: Size = 0,
  weight: Weight,
  // How long the answer is likely to take.
  minutes: Minutes,
} where people_count <= subjects.size

// A question is known by its words, so that the file can be reordered between sittings.
pub fn Question.key(self) -> Text { Subject(@text).key() }

pub fn Question.length(self) -> Duration { 1m * @minutes }

pub fn Years.count(self) -> Int { @last - @first + 1 }
pub fn Years.has(self, year: Int) -> Bool { @first <= year <= @last }
pub fn Years.overlaps(self, other: Years) -> Bool { @first <= other.last and other.first <= @last }

pub fn Years.count_shared(self, other: Years) -> Int {
  max(min(@last, other.last) - max(@first, other.first) + 1, 0)
}

pub fn Years.label(self) -> Text {
  if @first == @last { "{@first}" } else { "{@first}–{@last}" }
}
