const header = "question,years,topics,people,weight,minutes\n"
const sample: [u8] = embed "../questions.csv"

fn complaint(text: Str) -> Text {
  _ = parse(text) catch e { return "{e.line}: {e.message}" }
  "none"
}

test "a row gives a question and its tags" {
  expect parse(header + `"Well, who?",1944 – 1946,the war,"Josef, Anna; Mother",Difficult, 8`) == [
    Question {
      text: "Well, who?",
      years: Years { first: 1944, last: 1946 },
      topics: [Subject("the war")],
      people: [Subject("Josef"), Subject("Anna"), Subject("Mother")],
      weight: :difficult,
      minutes: 8,
    },
  ]
}

test "a question may have no years, and with no topic it's its own" {
  questions = parse("question,years,people,weight,minutes\nWhy?,,,light,1")
  expect questions == [Question { text: "Why?", weight: :light, minutes: 1 }]
  expect questions[0].subjects() == [Subject("Why?")]
}

test "a spreadsheet's export is read" {
  questions = parse(
    "\u{feff}Minutes;Weight;People;Years;Question;Notes\r\n2;light;\"Al\nBo\";1950;Why?;x\r\n;;;;;\r\n"
  )
  expect questions.size == 1 and questions[0].years == Years { first: 1950, last: 1950 }
  expect subject.names(questions[0].subjects()) == "Why?, Al, Bo"
}

test "years that can't be meant are refused" {
  years = each("55", "1960-1950", "1950-", "-1950", "1950-55", "1950s", "19500")
  expect complaint(header + "Why?,{years},,,light,1")
    == "2: years must look like 1952 or 1952-1960, or be blank"
}

test "other mistakes are reported with their line" {
  expect complaint(header + "A?,,,,light,1\nB?,,,,,1")
    == "3: weight must be light, medium or difficult"
  expect complaint(header + "A?,,,,light,{each("0", "-1", "2.5", "")}")
    == "2: minutes must be a whole number, 1 or more"
  expect complaint(header + " ,,,,light,1") == "2: the question is blank"
  expect complaint(header + "A?,,x,,light,1\na?,,y,,light,1") == "3: this question is repeated"
  expect complaint(header + "Well, who?,,,,light,1").starts_with("2: ")
  expect complaint(header).ends_with("there are no questions")
  expect complaint("question,years\n") == `1: the column "people" is missing`
  expect complaint(header.replace("topics", "topic")).starts_with(`1: unknown column "topic"`)
}

test "a column that's there twice is refused, since one of them would be ignored" {
  expect complaint("People," + header + "Josef,Why?,,,Anna,light,1").starts_with("1: ")
}

test "tags under a blank heading are refused, since a refusal wouldn't close them" {
  expect complaint(header.replace("topics", "") + "A?,,,,light,1\nB?,,the war,,light,1")
    == "3: column 3 has something in it, but no heading"
}

// Only notes may be left out, and only because he has said that they're notes.
test "whatever the headings are, a file is refused or keeps every name that's in it" {
  var headings: List<Text> = ["question", "years", "topics", "people", "weight", "minutes", ""]
  headings[each(0..headings.size)] =
    each("", " ", "\u{a0}", "\u{200b}", "topic", "Topics", "people")
  spare = each("", "Anna")
  questions = parse("{headings.join(",")}\nWhy?,1950,war,Josef,light,1,{spare}") catch _ { return }
  names = questions[0].subjects().map(each => each.name)
  expect names.has("war") and names.has("Josef") and (spare.is_empty() or names.has(spare))
}

test "a spreadsheet's spare columns are allowed while they're empty" {
  expect parse(header.replace("\n", ",,\n") + "Why?,,,,light,1, ,\u{a0}").size == 1
}

test "the sample is valid" { expect parse(sample.utf8_lossy()).size == 28 }

test "a damaged file is refused, or gives questions that can be declined" (at: u16, byte: u8) {
  var damaged = copy sample
  damaged[Int(at) % damaged.size] = byte
  questions = parse(damaged.utf8_lossy()) catch _ { return }
  expect questions.all(next => not next.subjects().is_empty())
}
