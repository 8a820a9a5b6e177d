// Reads the CSV file of questions, which is written by hand or in a spreadsheet.
import csv
import unicode
import ./question { Minutes, Question, Weight, Year, Years }
import ./subject { Subject, one_line }

const required_columns: List<Text> = ["question", "years", "people", "weight", "minutes"]
const optional_columns: List<Text> = ["topics", "notes"]
const name_separators = ascii_set(",;")

pub const years_rule = "years must look like 1952 or 1952-1960, or be blank"
pub const weight_rule = "weight must be light, medium or difficult"

pub data Mistake { line: Int, message: Text }

pub fn parse(text: Str) -> List<Question> {
  read_rows(text) catch csv.ParseError(e) {
    fail Mistake { line: e.line, message: "{e.kind.message()}" }
  }
}

fn read_rows(text: Str) -> List<Question> {
  var reader = csv.named_reader(text, csv.guess_separator(text))
  reader.rename_columns(name => unicode.name_key(name))
  check_columns(reader)

  var questions = List<Question>(), seen = Set<Text>()
  while reader.next() {
    if reader.row.all(value => value.is_blank()) { continue }
    check_unheaded_cells(reader)
    next = read_row(reader)

    // A copy with other tags would bring back a question that she had declined.
    if not seen.add(next.key()) { fail mistake(reader, "this question is repeated") }
    questions.push(next)
  }

  if questions.is_empty() { fail mistake(reader, "there are no questions") }
  questions
}

// An unknown column is refused, since a misspelled "topics" would silently drop those tags.
fn check_columns(reader: csv.Reader) {
  for name in required_columns {
    if not reader.names.has(name) { fail mistake(reader, "the column \"{name}\" is missing") }
  }

  for name in reader.names {
    if not (name.is_empty() or required_columns.has(name) or optional_columns.has(name)) {
      fail mistake(reader, "unknown column \"{name}\": the optional ones are topics and notes")
    }
  }
}

// A spreadsheet may export spare columns, but anything in one could be a tag.
fn check_unheaded_cells(reader: csv.Reader) {
  for place, value in reader.row {
    if reader.names[place].is_empty() and not unicode.trim(value).is_empty() {
      fail mistake(reader, "column {place + 1} has something in it, but no heading")
    }
  }
}

fn read_row(reader: csv.Reader) -> Question {
  text = one_line(cell(reader, "question"))
  if text.is_empty() { fail mistake(reader, "the question is blank") }

  var years: Years? = none
  if not cell(reader, "years").is_empty() {
    years = parse_years(cell(reader, "years")) else fail mistake(reader, years_rule)
  }

  weight = parse_weight(cell(reader, "weight")) else fail mistake(reader, weight_rule)
  minutes = parse_minutes(cell(reader, "minutes"))
    else fail mistake(reader, "minutes must be a whole number, 1 or more")

  topics = parse_subjects(cell(reader, "topics"))
  people = parse_subjects(cell(reader, "people"))
  Question(text, years, topics, people, weight, minutes)
}

// An optional column that the file doesn't have is blank.
fn cell(reader: csv.Reader, column: Str) -> Str { unicode.trim(reader.get(column) else "") }

fn mistake(reader: csv.Reader, message: Str) -> Mistake { Mistake { line: reader.line, message } }

pub fn parse_years(text: Str) -> Years? {
  plain = text.replace("–", "-")
  (start, end) = plain.cut('-')
  first = try parse_year(start)
  last = try parse_year(end else start)
  if first <= last { Years { first, last } } else { none }
}

fn parse_year(text: Str) -> Year? { Year.of(try text.trim().parse_digits(10)) }

pub fn parse_weight(text: Str) -> Weight? { Weight.from_name(text.lower_ascii()) }

fn parse_minutes(text: Str) -> Minutes? { Minutes.of(try text.to_int()) }

pub fn parse_subjects(text: Str) -> List<Subject> {
  var subjects = List<Subject>()
  for line in text.lines() {
    for name in line.split_in(name_separators) {
      if not unicode.trim(name).is_empty() { subjects.push(Subject(name)) }
    }
  }

  subjects
}
