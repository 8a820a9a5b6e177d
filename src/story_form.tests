import ./helpers { about }

test "only the title is required, and a blank weight is medium" {
  expect Form { title: " The  flood ", years: " ", topics: ";", weight: "\u{a0}" }.read()
    == Description { title: "The flood", weight: :medium }
}

test "a name with nothing visible in it is no name" {
  unseen = each("\u{feff}\u{feff}", "\u{200b}")
  expect Form { title: "A", topics: unseen, people: unseen }.read() == Description { title: "A" }
}

test "a mistake names its field" {
  expect Form { title: each("", " ", "\u{200b}") }.read() fails Mistake.title
  expect Form { title: "A", years: each("53", "1960-1950", "1950s") }.read() fails Mistake.years
  expect Form { title: "A", weight: "heavy" }.read() fails Mistake.weight
  expect Mistake.all.all(mistake => mistake.message.contains(mistake.name))
}

fn from_file(row: Str) -> Question {
  question_file.parse("question,years,topics,people,weight,minutes\n{row}")[0]
}

test "the fields are written as in the questions file" {
  form = Form {
    title: "Who?",
    years: "1944 – 1946",
    topics: "the war; home",
    people: "Josef, Anna",
    weight: "Difficult",
  }

  expect form.read()
    == Description.of(from_file("Who?,1944-1946,the war;home,Josef;Anna,difficult,8"))
}

test "a question fills every field as the file has it" {
  topics = each("", "the war")
  expect Form.of_question(from_file("\"Well, who?\",1944-1946,{topics},Josef;Anna,light,8"), [])
    == Form {
      title: "Well, who?",
      years: "1944-1946",
      topics,
      people: "Josef, Anna",
      weight: "light",
    }
}

test "a topic that only repeats the question leaves its field blank, as no topic does" {
  expect Form.of_question(from_file("Who?,,Who?,Anna,light,8"), []).topics == ""
}

test "a description that's opened and saved again is the same" (
  title: Text,
  topics: Text,
  people: Text,
  years: Years?,
  weight: Weight,
) {
  typed = Form { title: "A{title}", topics: each(topics, "A{title}"), people }.read()
  story = Description { ..typed, years, weight }
  expect Form.of(story, []).read() == story
}

fn titled(title: Str) -> Form {
  names = ["The mill", "Josef’s cap", "Mill 2", "Mill 3", "Mill 4", "Mill 5", "Mill 6"]
  var form = Form {}
  form.set_title(title, names.map(name => about(name)))
  form
}

fn listed(title: Str) -> List<Text> { titled(title).matches.map(each => each.text) }

test "the first five questions that contain the title are listed, compared as questions are" {
  expect listed("MILL") == ["The mill?", "Mill 2?", "Mill 3?", "Mill 4?", "Mill 5?"]
  expect listed("mill6") == ["Mill 6?"] and listed("f's  c") == ["Josef’s cap?"]
  expect listed(each("", " ", "míll")).is_empty()
}

test "the selection goes from none to the last question that's listed, and back" {
  var form = titled("mill")
  expect form.selected is none
  for _ in 0..7 { form.select_next() }
  expect form.selected == 4
  for _ in 0..each(5, 6) { form.select_previous() }
  expect form.selected is none

  form = titled("flood")
  form.select_next()
  expect form.selected is none
}
