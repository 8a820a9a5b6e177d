// Checks each suggestion against a slow model of the rules in NOTES.md. The model knows only the
// questions' tags and what he has done, and shares no code with the program.
import random
import ./description { Description }
import ./helpers { at }
import ./interview { Action, Interview }
import ./journal { Journal, Plan, StoryId }
import ./question { Question, Weight, Years }
import ./subject { Subject }

// The world is small, so that questions often tie and a sitting soon reaches its close.
const short = Plan { minutes: 16, closing_minutes: 5 }
const topics: List<Text> = ["home", "work", "war", "play", "food", "school"]
const people: List<Text> = ["Anna", "Josef"]

// A question as it was when he took it, or a story of her own as he last described it.
type Tale {
  title: Text? = none,
  years: Years? = none,
  names: List<Text> = [],
  weight: Weight = :medium,
  is_declined: Bool = false,
}

// Questions are known by their place in the file.
type Model {
  questions: List<Question>,
  minute: Int = 0,
  tales: List<Tale> = [],
  // The place in `tales` of the one that's under way.
  story: Size? = none,
  // Every pass of this run that he hasn't taken back. The first `early_passes` no longer count.
  passed: List<Size> = [],
  early_passes: Size = 0,
  waiting: Size? = none,
  declined: List<Text> = [],
  // The words of whatever she has declined, with each tag that it had.
  declined_with: List<(Text, Text)> = [],
}

fn Model.is_closing(self) -> Bool { @minute >= short.minutes - short.closing_minutes }

fn Model.names(self, index: Size) -> List<Text> {
  (@questions[index].topics + @questions[index].people).map(each => each.name)
}

fn Model.may_offer(self, index: Size) -> Bool {
  next = @questions[index]
  ends_in_time = @minute + next.minutes <= short.minutes - short.closing_minutes
  not @told().any(tale => tale.title == next.text)
    and not @declined.has(next.text)
    and not @names(index).any(name => @declined.has(name))
    and not @declined_with.any(((words, name)) => words == next.text and @declined.has(name))
    and (next.weight is not :difficult or ends_in_time)
}

fn Model.told(self) -> List<Tale> { @tales.filter(tale => not tale.is_declined) }

fn Model.begin(edit self, take tale: Tale) {
  @story = @tales.size
  @tales.push(tale)
}

fn Model.decline(edit self, words: Text, names: [Text]) {
  @declined.extend(names)
  @declined_with.append(names.map(name => (words, name)))
}

fn Model.describe(edit self, place: Size, description: Description) {
  Description { title, years, weight, .. } = description
  var names = (description.topics + description.people).map(each => each.name)
  if description.topics.is_empty() { names.push(title) }

  before = @tales[place]
  if before.is_declined {
    @declined.extend(names.filter(name => not before.names.has(name)))
    @declined_with.append(names.map(name => (title, name)))
  }

  @tales[place] = Tale { title, years, names, weight, is_declined: before.is_declined }
}

// Each preference narrows down what the ones before it have left.
fn Model.suggestion(self) -> Size? {
  if @waiting is not none { return @waiting }
  places: List<Size> = List.filled_by(@questions.size, index => index)
  allowed = places.filter(index => @may_offer(index))
  var left = copy allowed
  keep_least(edit left, index => @passed[@early_passes..].count(each => each == index))
  prefer(edit left, index => @is_closing() or not @is_needed_to_close(index, allowed))
  prefer(edit left, index => @suits_mood(@questions[index].weight))
  prefer(edit left, index => @minute + @questions[index].minutes <= short.minutes)
  keep_least(edit left, index => @thinness(index))
  keep_least(edit left, index => -(@thinnest_runs(index).first()?.size else 0))
  prefer(edit left, index => @is_half_inside_a_run(index))
  prefer(edit left, index => @names(index).any(name => not @has_come_up(name)))
  left.first()
}

fn keep_least(edit left: List<Size>, score: fn(Size) -> Int) {
  least = left.map(score).min()
  left.retain(index => score(index) == least)
}

fn prefer(edit left: List<Size>, is_better: fn(Size) -> Bool) {
  if left.any(is_better) { left.retain(is_better) }
}

fn Model.is_needed_to_close(self, index: Size, allowed: [Size]) -> Bool {
  other_lights = allowed.filter(other => other != index and @questions[other].weight is :light)
  @questions[index].weight is :light
    and other_lights.sum(other => @questions[other].minutes) < short.closing_minutes
}

fn Model.suits_mood(self, weight: Weight) -> Bool {
  if @is_closing() { return weight is :light }
  weight is not :difficult or (@story is some(story) and @tales[story].weight is not :difficult)
}

fn Model.has_come_up(self, name: Text) -> Bool { @told().any(tale => tale.names.has(name)) }

fn Model.years(self, index: Size) -> List<Int> {
  years = @questions[index].years else return []
  List.filled_by(years.last - years.first + 1, offset => years.first + offset)
}

fn Model.stories_in(self, year: Int) -> Int {
  @told().count(tale => tale.years is some(years) and years.first <= year <= years.last)
}

fn Model.fewest_stories(self, index: Size) -> Int? {
  @years(index).map(year => @stories_in(year)).min()
}

// A question with no years falls between those with one story and those with two.
fn Model.thinness(self, index: Size) -> Int {
  @fewest_stories(index).map(count => 2 * count) else 3
}

// Returns the longest of the runs around the question's least covered years.
fn Model.thinnest_runs(self, index: Size) -> List<List<Int>> {
  runs = @years(index)
    .filter(year => @stories_in(year) == @fewest_stories(index))
    .map(year => @run_around(year))
  runs.filter(run => runs.all(other => other.size <= run.size))
}

fn Model.run_around(self, year: Int) -> List<Int> {
  named = @questions.filter_map(each => each.years) + @told().filter_map(tale => tale.years)
  stories = @stories_in(year)
  var first = year, last = year
  while named.any(years => years.first < first) and @stories_in(first - 1) == stories { first -= 1 }
  while named.any(years => years.last > last) and @stories_in(last + 1) == stories { last += 1 }
  List.filled_by(last - first + 1, offset => first + offset)
}

fn Model.is_half_inside_a_run(self, index: Size) -> Bool {
  years = @years(index)
  @thinnest_runs(index).any(run => 2 * years.count(year => run.has(year)) >= years.size)
}

fn Model.wait(edit self, minutes: Int) {
  was_closing = @is_closing()
  @minute += minutes
  if @is_closing() and not was_closing { @early_passes = @passed.size }
}

// Returns false if there's nothing to go back to.
fn Model.go_back(edit self) -> Bool {
  for place in reverse 0..@passed.size {
    if not @may_offer(@passed[place]) { continue }
    @waiting = @passed.remove(place)
    if place < @early_passes { @early_passes -= 1 }
    return true
  }

  false
}

// Returns a topic, and sometimes a person after it.
fn draw_subjects(edit rng: random.Rng) -> List<Subject> {
  var subjects: List<Subject> = [Subject(topics[rng.below(topics.size)])]
  if rng.below(3) == 0 { subjects.push(Subject(people[rng.below(people.size)])) }
  subjects
}

fn draw_questions(edit rng: random.Rng) -> List<Question> {
  List.filled_by(1 + rng.below(12), number => {
    first = 1940 + rng.below(10)
    subjects = draw_subjects(edit rng)
    Question {
      text: "Question {number}?",
      years: if rng.below(6) == 0 { none } else { Years { first, last: first + rng.below(6) } },
      topics: subjects[..1],
      people: subjects[1..],
      weight: Weight.all[rng.below(3)],
      minutes: 1 + rng.below(7),
    }
  })
}

// It may have a question's words, and years that no question has.
fn draw_description(edit rng: random.Rng) -> Description {
  first = 1936 + rng.below(20)
  subjects = draw_subjects(edit rng)
  Description {
    title: if rng.below(3) == 0 { "The flood" } else { "Question {rng.below(5)}?" },
    years: if rng.below(4) == 0 { none } else { Years { first, last: first + rng.below(6) } },
    topics: subjects[..min(rng.below(4), 1)],
    people: subjects[1..],
    weight: Weight.all[rng.below(3)],
  }
}

type Step =
  | ask
  | own_story
  | describe
  | pass
  | go_back
  | wait
  | take_a_break
  | decline_story
  | decline_next
  | reopen
  | restart
  | change_tags
  | next_sitting

// The program and the model, side by side. `own` has each story of her own, as the two know it.
type Pair { talk: Interview, model: Model, own: List<(StoryId, Size)> = [] }

fn Pair.act(edit self, action: Action) { @talk.act(action, @talk.now) }

fn Pair.restart(edit self) {
  @talk = Interview(@model.questions, @talk.log, short, @talk.now)
  @talk.carry_on()
  (@model.passed, @model.early_passes, @model.waiting) = ([], 0, none)
}

fn Pair.take_step(edit self, step: Step, edit rng: random.Rng) {
  shown = @model.suggestion()
  if @talk.log.recorder is :off and step is :ask | :own_story | :wait | :take_a_break {
    return @act(:start)
  }

  match step {
    :ask => if shown is some(index) {
      @act(:ask)
      Question { text, years, weight, .. } = @model.questions[index]
      @model.begin(Tale { title: text, years, names: @model.names(index), weight })
    }
    :own_story => {
      @own.push((@talk.log.entries.size, @model.tales.size))
      @act(:mark_own_story)
      @model.begin(Tale {})
    }
    :describe => if rng.choice(@own) is some((id, place)) {
      description = draw_description(edit rng)
      @act(:describe(id, description))
      @model.describe(place, description)
    }
    :pass => if shown is some(index) {
      @act(:pass)
      @model.passed.push(index)
      @model.waiting = none
    }
    :go_back => if @model.go_back() { @act(:go_back) } else { expect @act(:go_back) fails :no_pass }
    :wait => {
      minutes = 1 + rng.below(5)
      @talk.advance(@talk.now + 1m * minutes)
      @talk.note_shown()
      @model.wait(minutes)
    }
    :take_a_break => {
      @act(:pause)
      @talk.act(:resume, @talk.now + 20m)
    }
    :decline_story => if @model.story.take() is some(story) {
      @act(:decline_current)
      @model.tales[story].is_declined = true
      Tale { title, names, .. } = @model.tales[story]
      if title is some(words) { @model.decline(words, names) }
    }
    :decline_next => if shown is some(index) {
      @act(:decline_next)
      @model.decline(@model.questions[index].text, @model.names(index))
    }
    :reopen => if rng.choice(@model.declined) is some(name) {
      @act(:reopen(Subject(name)))
      @model.declined.retain(each => each != name)
    }
    :restart => @restart()
    :change_tags => {
      for edit question in @model.questions {
        if rng.below(2) == 0 {
          subjects = draw_subjects(edit rng)
          (question.topics, question.people) = (subjects[..1], subjects[1..])
        }
      }

      @restart()
    }
    :next_sitting => {
      if @talk.log.recorder is not :off { @act(:end) }
      (@model.minute, @model.story) = (0, none)
      @restart()
    }
  }

  if @model.waiting is some(index) and not @model.may_offer(index) { @model.waiting = none }
}

// Most steps move the sitting on, or few would get as far as its close.
fn draw_step(edit rng: random.Rng, usual: [Step]) -> Step {
  if rng.below(3) == 0 { Step.all[rng.below(Step.all.size)] } else { usual[rng.below(usual.size)] }
}

fn compare_with_model(seed: u64, usual: [Step]) {
  var rng = random.new(seed)
  questions = draw_questions(edit rng)
  talk = Interview(questions, Journal.new(), short, at(0s))
  var pair = Pair { talk, model: Model { questions } }
  for _ in 0..30 {
    // Passing on a copy shows the runners-up too.
    var browsing = copy pair
    for _ in 0..4 {
      expect browsing.talk.on_screen?.index == browsing.model.suggestion()
      expect (browsing.talk.on_screen?.went_back == true) == (browsing.model.waiting is not none)
      browsing.take_step(:pass, edit rng)
    }

    pair.take_step(draw_step(edit rng, usual), edit rng)
    expect Set.of(pair.talk.declined_subjects().map(each => each.name))
      == Set.of(pair.model.declined)
  }
}

test "each suggestion is the one that the preferences choose, in their order" (seed: u64) {
  compare_with_model(seed, [:ask, :pass, :wait])
}

test "that holds too when she mostly tells and declines stories of her own" (seed: u64) {
  compare_with_model(seed, [:own_story, :describe, :describe, :decline_story, :reopen])
}

test "that holds too when he often goes back to a question that he passed" (seed: u64) {
  compare_with_model(seed, [:pass, :pass, :go_back, :go_back, :wait, :own_story, :describe])
}
