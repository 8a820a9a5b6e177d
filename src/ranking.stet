// Chooses the best of the questions that may be offered.
import ./eligibility { available, is_available }
import ./journal { Journal, Plan }
import ./progress { Progress }
import ./question { Question, Weight }
import ./timeline { Stretch, Timeline }

// `index` is the question's place in the file, and `stretch` is the thinnest one that it touches.
// A question that he went back to isn't ranked, so it has no stretch.
pub data Offer { index: Size, stretch: Stretch? = none, went_back: Bool = false }

// He passed over that question at that time on the recording.
pub data Pass { index: Size, position: Duration }

// The fields are compared in this order, and the lowest rank wins. A tie goes by the file's order.
data Rank {
  times_passed: Int,
  is_saved_for_end: Bool,
  spoils_mood: Bool,
  overruns: Bool,
  coverage: Coverage,
  has_no_new_subject: Bool,
}

// The number of stories on the question's thinnest stretch, minus that stretch's length, and
// whether most of the question's years are outside it.
type Coverage = (Int, Int, Bool)

Rank is Ordered

pub fn suggest(
  questions: [Question],
  log: Journal,
  plan: Plan,
  position: Duration,
  passed: [Pass] = [],
) -> Offer? {
  require position >= 0s

  claim if result is some(offer) { not offer.went_back }

  // **There's an offer whenever there can be,** and it's safe and not a story that she has told.
  claim if result is some(offer) {
    offer.index < questions.size and is_available(questions[offer.index], log, plan, position)
  }

  claim if result is none {
    every next in questions { not is_available(next, log, plan, position) }
  }

  // **Something light is saved for the end.** The last light question waits while there's a heavier
  // one that he hasn't passed over.
  claim if result is some(offer) and not plan.is_closing(position) {
    every index, next in questions {
      if is_available(next, log, plan, position)
          and next.weight is not :light
          and not passed.any(pass => pass.index == index)
          and questions[offer.index].weight is :light {
        any spare in 0..questions.size {
          spare != offer.index
            and questions[spare].weight is :light
            and is_available(questions[spare], log, plan, position)
        }
      }
    }
  }

  // In the closing minutes the offer is light, unless he has passed over all of those since then.
  claim if result is some(offer) and plan.is_closing(position) {
    every index, next in questions {
      if is_available(next, log, plan, position)
          and next.weight is :light
          and not passed.any(pass => pass.index == index and plan.is_closing(pass.position)) {
        questions[offer.index].weight is :light
      }
    }
  }

  so_far = Progress.of(log)
  life = Timeline(questions, so_far.told())
  places = available(questions, log, plan, position)
  offers = places.map(index => Offer {
    index,
    stretch: questions[index].years.map(years => life.thinnest(years)),
  })

  is_closing = plan.is_closing(position)
  covered = so_far.stories_by_subject()
  current_weight = so_far.current().map(story => story.weight())
  light_time = length_of_light(questions, places)

  // A light question that didn't suit earlier may be the one that's left to end on.
  passes = passed.filter(pass => plan.is_closing(pass.position) == is_closing)

  ranks = offers.map(offer => {
    next = questions[offer.index]
    is_needed_to_close =
      next.weight is :light and light_time - next.length() < plan.closing_length()
    Rank {
      times_passed: passes.count(pass => pass.index == offer.index),
      is_saved_for_end: is_needed_to_close and not is_closing,
      spoils_mood: not suits_mood(next.weight, is_closing, current_weight),
      overruns: next.length() > plan.length() - position,
      coverage: coverage(next, offer.stretch),
      has_no_new_subject: next.subjects().all(each => covered.has(each.key())),
    }
  })

  best = try ranks.find_min_by(rank => rank)

  // A question with no passes against it ties or wins on the rank's first field, so the next
  // fields decide. Without these two steps, the claims about light questions are slow to prove.
  prove every i in 0..places.size {
    if not passed.any(pass => pass.index == places[i]) { ranks[i].times_passed == 0 }
  }

  // Only the passes since the closing minutes began count in them.
  prove every i in 0..places.size {
    if is_closing
        and not passed.any(pass => pass.index == places[i] and plan.is_closing(pass.position)) {
      ranks[i].times_passed == 0
    }
  }

  offers[best]
}

// Adds up the likely lengths of the light questions at these places.
fn length_of_light(questions: [Question], places: [Size]) -> Duration {
  proved require every index in places { index < questions.size }
  proved require every i in 0..places.size {
    every j in 0..i { places[j] < places[i] }
  }

  claim every index in places {
    if result > questions[index].length() {
      any other in places { other != index and questions[other].weight is :light }
    }
  }

  var total = 0s
  for done, place in places {
    invariant total == 0s or any j in 0..done { questions[places[j]].weight is :light }

    if questions[place].weight is :light { total += questions[place].length() }
  }

  total
}

// A sitting should end on something light. A difficult question should follow a gentler story, so
// it shouldn't open a sitting or come straight after a refusal.
table suits_mood(weight: Weight, is_closing: Bool, current_weight: Weight?) -> Bool {
  :light     | _    | _                        => true
  _          | true | _                        => false
  :difficult | _    | none or some(:difficult) => false
  _          | _    | _                        => true
}

// A question with no years comes after those whose years have one story, and before those with two.
fn coverage(next: Question, thinnest: Stretch?) -> Coverage {
  (some(years), some(stretch)) = (next.years, thinnest) else return (1, 0, false)
  (stretch.stories, -stretch.years.count(), stretch.years.count_shared(years) * 2 < years.count())
}
