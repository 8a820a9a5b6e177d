// Something that she can be asked about, and may decline: a topic or a person.
import printf
import unicode

// Two subjects are the same one if their keys are equal. The name is only for showing.
pub type Subject { pub readonly name: Text, pub readonly key: Text }

pub fn Subject.new(typed: Str) -> Subject {
  name = one_line(typed)

  // A spreadsheet curls some apostrophes and not others.
  Subject { name, key: unicode.name_key(name.replace("’", "'")) }
}

// Only the name is saved, and its key is worked out again.
pub Subject is Shown {
  fn text(self) -> Text { @name }
}

pub Subject is FromText {
  fn read(text: Str) -> Subject? { Subject(text) }
}

// Makes typed text safe to show on one line, with single spaces between its words.
pub fn one_line(typed: Str) -> Text { printf.replace_control_chars(unicode.words(typed).join(" ")) }

// Keeps the first spelling of each subject.
pub fn distinct(subjects: [Subject]) -> List<Subject> {
  var seen = Set<Text>()
  subjects.filter(subject => seen.add(subject.key))
}

pub fn names(subjects: [Subject]) -> Text { subjects.map(subject => subject.name).join(", ") }
