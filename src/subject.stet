// Something that she can be asked about, and may decline: a topic or a person.
import printf
import unicode

pub type Subject { pub readonly name: Text }

pub fn Subject.new(typed: Str) -> Subject { Subject { name: one_line(typed) } }

// Two subjects are the same one if their keys are equal. Spellings that read the same get one key,
// or a subject that she declined would come back.
pub fn Subject.key(self) -> Text {
  // Unicode's folding keeps the Turkish İ and ı apart from i.
  folded = unicode.name_key(@name).replace("i\u{307}", "i").replace("ı", "i")
  var key = ""
  for c in folded.chars {
    if not is_unseen(c) { key.push_char(plain_punctuation(c)) }
  }

  key
}

// U+FFFD is what `one_line` leaves of a control character or a direction mark.
fn is_unseen(c: Char) -> Bool {
  c.is_space() or unicode.is_default_ignorable(c) or c == '\u{fffd}'
}

const other_quotes = "\"`´ʻʼ‚„′"

// A spreadsheet curls some quotes and lengthens some dashes, and leaves others as they were typed.
fn plain_punctuation(c: Char) -> Char {
  match unicode.category(c) {
    :initial_punctuation | :final_punctuation => '\''
    :dash_punctuation => '-'
    else => if other_quotes.chars.has(c) { '\'' } else { c }
  }
}

// It's saved as its name.
pub Subject is Shown {
  fn text(self) -> Text { @name }
}

pub Subject is FromText {
  fn read(text: Str) -> Subject? { Subject(text) }
}

// Makes typed text safe to show on one line, with single spaces between its words.
pub fn one_line(typed: Str) -> Text { printf.replace_control_chars(unicode.words(typed).join(" ")) }

// Returns the subjects of a question or a story. With no topic, its own words are its topic, so
// that there's always something to decline.
pub fn all_of(words: Str, topics: [Subject], people: [Subject]) -> List<Subject> {
  if topics.is_empty() { [Subject(words)] + people } else { topics + people }
}

// Keeps the first spelling of each subject.
pub fn distinct(subjects: [Subject]) -> List<Subject> {
  var seen = Set<Text>()
  subjects.filter(subject => seen.add(subject.key()))
}

// Sorts the distinct subjects, and works out each key just once.
pub fn alphabetical(subjects: [Subject]) -> List<Subject> {
  keyed = distinct(subjects).map(each => (each.key(), each))
  keyed.sorted_by(pair => pair.0[..]).map(pair => pair.1)
}

pub fn names(subjects: [Subject]) -> Text { subjects.map(subject => subject.name).join(", ") }
