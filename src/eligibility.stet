// Which questions may be offered at all. No preference in ranking.stet can overrule this.
import ./journal { Journal, Plan, StoryId, questions_declined, stands_declined, story_told }
import ./progress { Progress }
import ./question { Question }
import ./subject { Subject }

// Returns the places in the file of the questions that may be offered. `position` is the time on
// the recording.
pub fn available(
  questions: [Question],
  log: Journal,
  plan: Plan,
  position: Duration,
) -> List<Size> {
  require position >= 0s

  claim every index in result {
    index < questions.size and is_available(questions[index], log, plan, position)
  }

  claim every index in 0..questions.size {
    if is_available(questions[index], log, plan, position) { result.has(index) }
  }

  claim every i in 0..result.size {
    every j in 0..i { result[j] < result[i] }
  }

  so_far = Progress.of(log)
  stories = so_far.told()
  prove every story in stories {
    any id: StoryId { story_told(log.entries, id) == story }
  }

  told = Set.of(stories.map(story => story.key()))

  // These go by the tags that they had when she declined them, as the file's may have changed.
  still_declined =
    so_far.declined_questions.filter(earlier => any_declined(earlier.subjects(), log))
  closed = Set.of(still_declined.map(earlier => earlier.key()))

  places: List<Size> = List.filled_by(questions.size, index => index)
  places.filter(index => {
    next = questions[index]
    key = next.key()

    // Its own words count whatever its topics are, since it may have had none when she declined it.
    is_closed = closed.has(key) or log.is_key_declined(key)
    not told.has(key) and not is_closed and tags_allow(next, log, plan, position)
  })
}

fn any_declined(subjects: [Subject], log: Journal) -> Bool {
  subjects.any(each => log.is_declined(each))
}

fn tags_allow(next: Question, log: Journal, plan: Plan, position: Duration) -> Bool {
  require position >= 0s

  claim if result { has_safe_tags(next, log, plan, position) }

  // Only a refusal rules out a question that isn't difficult.
  claim if next.weight is not :difficult { result == has_safe_tags(next, log, plan, position) }

  if any_declined(next.topics, log) or any_declined(next.people, log) { return false }

  // A difficult answer should be over by the time that the closing minutes begin.
  next.weight is not :difficult or next.length() <= plan.closing_start() - position
}

// What the interview promises her: no declined subject or question, and nothing difficult at the
// close.
pub spec fn is_safe(next: Question, log: Journal, plan: Plan, position: Duration) -> Bool {
  has_safe_tags(next, log, plan, position)
    and not stands_declined(log.entries, next.key())
    and not is_still_declined(next, log)
}

spec fn has_safe_tags(next: Question, log: Journal, plan: Plan, position: Duration) -> Bool {
  is_closing = position.micros() >= (plan.minutes - plan.closing_minutes) * 60_000_000
  not (is_closing and next.weight is :difficult)
    and (every topic in next.topics { not stands_declined(log.entries, topic.key()) })
    and every person in next.people { not stands_declined(log.entries, person.key()) }
}

// True if she declined a question with these words, and a subject that it had then stands declined.
spec fn is_still_declined(next: Question, log: Journal) -> Bool {
  any earlier in questions_declined(log.entries) {
    earlier.key() == next.key()
      and any each in earlier.subjects() { stands_declined(log.entries, each.key()) }
  }
}

// True if the question is safe, hasn't been told, and if it's difficult, would be over in time.
pub spec fn is_available(next: Question, log: Journal, plan: Plan, position: Duration) -> Bool {
  is_safe(next, log, plan, position)
    and (next.weight is not :difficult or ends_before_close(next, plan, position))
    and every id: StoryId {
      if story_told(log.entries, id) is some(story) { story.key() != next.key() }
    }
}

spec fn ends_before_close(next: Question, plan: Plan, position: Duration) -> Bool {
  1m * next.minutes <= 1m * (plan.minutes - plan.closing_minutes) - position
}
