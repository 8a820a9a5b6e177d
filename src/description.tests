import ./helpers { family_questions }

test "a question's description keeps its topics apart from its people" {
  war = Description.of(family_questions()[1])
  expect war.topics == [Subject("war")] and war.people == [Subject("Josef")]
  expect war.tags() == ["1944–1945", "war", "Josef"]
}

test "with no topic, the whole title is the topic, and isn't shown as a tag" {
  flood = Description { title: "Rain, then the flood", people: [Subject("Father")] }
  expect flood.subjects() == [Subject("Rain, then the flood"), Subject("Father")]
  expect flood.tags() == ["Father"]
}

test "a topic or a person that only repeats the title isn't shown as a tag" {
  names: List<Subject> = [Subject("Josef"), Subject("JOSEF")]
  expect Description { title: "Josef", topics: names, people: names }.tags() == ["JOSEF", "JOSEF"]
}
