// The form in which he describes a story of her own. It knows nothing about the screen.
import unicode
import ./description { Description }
import ./question { Question, Weight, Years }
import ./question_file { parse_subjects, parse_weight, parse_years, weight_rule, years_rule }
import ./subject { Subject, one_line }

const max_matches = 5

pub data Form {
  title: Text = "",
  years: Text = "",
  topics: Text = "",
  people: Text = "",
  weight: Text = "",
  // The first questions that contain the title.
  matches: List<Question> = [],
  selected: Size? = none,
}

pub table Mistake | message: Str {
  title           | "the title is blank"
  years           | years_rule
  weight          | weight_rule
}

pub fn Form.of(story: Description, questions: [Question]) -> Form {
  var form = Form {
    years: story.years.map(years => years.label().replace("–", "-")) else "",
    topics: subject.names(story.topics),
    people: subject.names(story.people),
    weight: story.weight.name,
  }

  form.set_title(story.title, questions)
  form
}

// These are labels and not suggestions, so a question that can't be offered is listed too.
pub fn Form.set_title(edit self, title: Str, questions: [Question]) {
  (@title, @matches, @selected) = (title, [], none)
  key = Subject(title).key()
  if key.is_empty() { return }
  for candidate in questions {
    if candidate.key().contains(key) { @matches.push(candidate) }
    if @matches.size == max_matches { return }
  }
}

pub fn Form.select_next(edit self) {
  next = @selected.map(place => place + 1) else 0
  if next < @matches.size { @selected = next }
}

pub fn Form.select_previous(edit self) {
  if @selected is some(place) { @selected = Size.of(place - 1) }
}

pub fn Form.of_question(chosen: Question, questions: [Question]) -> Form {
  Form.of(Description.of(chosen), questions)
}

pub fn Form.read(self) -> Description {
  if Subject(@title).key().is_empty() { fail Mistake.title }

  var years: Years? = none, weight = Weight.medium
  (typed_years, typed_weight) = (unicode.trim(@years), unicode.trim(@weight))
  if not typed_years.is_empty() { years = parse_years(typed_years) else fail Mistake.years }
  if not typed_weight.is_empty() { weight = parse_weight(typed_weight) else fail Mistake.weight }
  Description {
    title: one_line(@title),
    years,
    topics: read_subjects(@topics),
    people: read_subjects(@people),
    weight,
  }
}

// A paste can bring invisible characters. A name that has nothing else would stop the title from
// being the topic, and a byte-order mark would be lost when the field is next read.
fn read_subjects(typed: Str) -> List<Subject> {
  parse_subjects(typed.replace("\u{feff}", "")).filter(each => not each.key().is_empty())
}
