import ./helpers { about, dated, hour, journal_of }
import ./journal { Event }

// Returns the text of the suggestion, after he has asked these questions in a sitting of an hour.
fn next_text(
  questions: [Question],
  asked: [Question],
  position: Duration,
  passed: [Size] = [],
) -> Text {
  var events: List<(Duration, Event)> = [(0s, :started(hour))]
  for story in asked { events.push((0s, :asked(story))) }
  passes = passed.map(index => Pass { index, position })
  offer = suggest(questions, journal_of(events), hour, position, passes) else return "nothing"
  questions[offer.index].text
}

test "the longest gap comes first, and covered years come after every gap" {
  told = [dated(1945, 1960)]
  expect next_text([dated(1950, 1951), dated(1940, 1944), dated(1980, 1981)], told, 0s) == "1980?"
  expect next_text([dated(1950, 1951), about("songs"), dated(1940, 1944)], told, 0s) == "1940?"
}

test "a question that's inside a gap beats one that only reaches it" {
  expect next_text([dated(1950, 1961), dated(1970, 1971)], [dated(1945, 1960)], 0s) == "1970?"
}

test "a question that touches two equal gaps is judged by the one that has more of it" {
  questions = [dated(1944, 1950), dated(1940, 1941)]
  expect next_text(questions, [dated(1945, 1945)], 0s) == "1944?"
}

test "a new subject breaks a tie" {
  more_work = Question { ..about("work"), text: "And then?" }
  expect next_text([more_work, about("school")], [], 0s) == "And then?"
  expect next_text([more_work, about("school")], [about("work")], 0s) == "school?"
}

test "enough light questions are saved to fill the closing minutes" {
  questions = [dated(1950, 1960, :light), about("work"), about("songs", :light)]
  expect next_text(questions, [], 50m - 1us) == "work?"
  expect next_text(questions, [], each(50m, 90m)) == "1950?"
  expect next_text(questions + [about("jokes", :light)], [], 0s) == "1950?"
}

test "the saved question is offered early if nothing else is left" {
  expect next_text([about("songs", :light), about("work")], [about("work")], 0s) == "songs?"
}

test "a difficult question waits for a gentler one to go before it" {
  questions = [dated(1944, 1945, :difficult), about("work")]
  expect next_text(questions, [], 0s) == "work?"
  expect next_text(questions, [about("illness", :difficult)], 0s) == "work?"
  expect next_text(questions, [about("school")], 0s) == "1944?"
}

test "a refusal isn't followed by a difficult question" {
  food = about("food", :light)
  log = journal_of([(0s, :started(hour)), (0s, :asked(food)), (0s, :refused(food.subjects()))])
  expect suggest([dated(1944, 1945, :difficult), about("work")], log, hour, 0s)?.index == 1
}

test "a question that fits the time left comes first" {
  questions = [about("dances", :light, 6), about("songs", :light, 2)]
  expect next_text(questions, [], 54m) == "dances?"
  expect next_text(questions, [], 55m) == "songs?"
}

test "fitting the time left matters more than filling a gap" {
  expect next_text([dated(1950, 1960, :light), about("songs", :light, 2)], [], 56m) == "songs?"
}

test "passing goes round all the questions, but never to one that's ruled out" {
  questions = [about("work"), about("school"), about("war", :difficult)]
  expect next_text(questions, [], 50m, passed: [0]) == "school?"
  expect next_text(questions, [], 50m, passed: [0, 1]) == "work?"
}

test "a question is asked once, even if its capitals have been edited since" {
  expect next_text([about("work")], [about("Work")], 0s) == "nothing"
  expect next_text([], [], 0s) == "nothing"
}

type Small = Int where 1 <= it <= 12

// Follows the suggestions until they run out, and checks each against the questions that were left.
test "a whole sitting fills gaps first and saves something light" (
  tags: List<(Small, Small, Weight, Small)>,
) {
  var questions = List<Question>(), asked = List<Question>(), position = 0s
  for index, (start, span, weight, minutes) in tags.first_items(15) {
    years = question.Years { first: 1940 + 3 * start, last: 1939 + 3 * start + span }
    questions.push(Question { ..about("{index}", weight, minutes), years })
  }

  loop {
    left = questions.filter(
      each => not asked.has(each)
        and (each.weight is not :difficult or position + 1m * each.minutes <= 50m)
    )
    text = next_text(questions, asked, position)
    if left.is_empty() {
      expect text == "nothing"
      return
    }

    chosen = left.first_where(each => each.text == text) else panic("{text} wasn't available")
    lights = left.count(each => each.weight is :light)
    if position >= 50m and lights > 0 { expect chosen.weight is :light }
    if position < 50m and lights == 1 and left.size > 1 { expect chosen.weight is not :light }
    if position <= 48m and left.any(each => each.weight is :medium and has_new_year(each, asked)) {
      expect has_new_year(chosen, asked)
    }

    asked.push(chosen)
    position += 1m * chosen.minutes
  }
}

fn has_new_year(next: Question, asked: [Question]) -> Bool {
  years = next.years else return false
  for year in years.first..=years.last {
    if not asked.any(story => story.years is some(told) and told.first <= year <= told.last) {
      return true
    }
  }

  false
}

test "an untitled story of her own counts as medium" {
  log = journal_of([
    (0s, :started(hour)),
    (0s, :asked(about("illness", :difficult))),
    (0s, :own_story),
  ])
  expect suggest([dated(1944, 1945, :difficult), about("work")], log, hour, 0s)?.index == 0
}
