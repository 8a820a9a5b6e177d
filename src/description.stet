// What a story is about, whether a question's tags say so or he does.
import ./question { Question, Weight, Years }
import ./subject { Subject }

pub data Description {
  title: Text,
  years: Years? = none,
  topics: List<Subject> = [],
  people: List<Subject> = [],
  weight: Weight = :medium,
}

pub fn Description.of(asked: Question) -> Description {
  claim result.key() == asked.key() and result.years == asked.years
  claim result.weight == asked.weight
  claim result.subjects() == asked.subjects()

  Description {
    title: asked.text,
    years: asked.years,
    topics: asked.topics,
    people: asked.people,
    weight: asked.weight,
  }
}

// This is also the key of a question that has the title's words.
pub fn Description.key(self) -> Text { Subject(@title).key() }

pub fn Description.subjects(self) -> List<Subject> {
  // The claims about refusals call this too, so they wouldn't notice a subject that it left out.
  claim if not @topics.is_empty() { result == @topics + @people }
  claim every each: Subject {
    result.has(each)
      == (@topics.has(each)
        or @people.has(each)
        or (@topics.is_empty() and each == Subject(@title)))
  }

  subject.all_of(@title, @topics, @people)
}

// Returns its years, topics and people, to show beside its title. None of them repeats the title.
pub fn Description.tags(self) -> List<Text> {
  var tags = (@topics + @people).map(each => each.name).filter(name => name != @title)
  if @years is some(years) { tags.insert(0, years.label()) }
  tags
}
