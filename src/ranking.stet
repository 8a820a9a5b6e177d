// Chooses the best of the questions that may be offered.
import ./eligibility { available, is_available, is_safe }
import ./journal { Journal, Plan }
import ./progress { Progress }
import ./question { Question, Weight }
import ./timeline { Stretch, Timeline }

// `index` is the question's place in the file, and `stretch` is the thinnest one that it touches.
pub data Offer { index: Size, stretch: Stretch? }

// He passed over that question at that time on the recording.
pub data Pass { index: Size, position: Duration }

// The fields are compared in this order, and the lowest rank wins. A tie goes by the file's order.
data Rank {
  times_passed: Int,
  is_saved_for_end: Bool,
  spoils_mood: Bool,
  overruns: Bool,
  coverage: Coverage,
  has_no_new_subject: Bool,
}

// The number of stories on the question's thinnest stretch, minus that stretch's length, and
// whether most of the question's years are outside it.
type Coverage = (Int, Int, Bool)

Rank is Ordered

pub fn suggest(
  questions: [Question],
  log: Journal,
  plan: Plan,
  position: Duration,
  passed: [Pass] = [],
) -> Offer? {
  require position >= 0s

  claim if result is some(offer) {
    offer.index < questions.size and is_safe(questions[offer.index], log, plan, position)
  }

  // **There's an offer whenever there can be,** and it's never a story that she has told.
  claim if result is some(offer) { is_available(questions[offer.index], log, plan, position) }
  claim if result is none {
    every next in questions { not is_available(next, log, plan, position) }
  }

  so_far = Progress.of(log)
  life = Timeline(questions, so_far.told)
  offers = available(questions, log, plan, position).map(index => Offer {
    index,
    stretch: questions[index].years.map(years => life.thinnest(years)),
  })

  is_closing = plan.is_closing(position)
  covered = so_far.stories_by_subject()
  var light_time = 0s
  for offer in offers {
    if questions[offer.index].weight is :light { light_time += questions[offer.index].length() }
  }

  // A light question that didn't suit earlier may be the one that's left to end on.
  passes = passed.filter(pass => plan.is_closing(pass.position) == is_closing)

  offers.min_by(offer => {
    next = questions[offer.index]
    is_needed_to_close =
      next.weight is :light and light_time - next.length() < plan.closing_length()
    Rank {
      times_passed: passes.count(pass => pass.index == offer.index),
      is_saved_for_end: is_needed_to_close and not is_closing,
      spoils_mood: not suits_mood(next.weight, is_closing, so_far.current?.question.weight),
      overruns: next.length() > plan.length() - position,
      coverage: coverage(next, offer.stretch),
      has_no_new_subject: next.subjects.all(each => covered.has(each.key)),
    }
  })
}

// A sitting should end on something light. A difficult question should follow a gentler story, so
// it shouldn't open a sitting or come straight after a refusal.
table suits_mood(weight: Weight, is_closing: Bool, current_weight: Weight?) -> Bool {
  :light     | _    | _                        => true
  _          | true | _                        => false
  :difficult | _    | none or some(:difficult) => false
  _          | _    | _                        => true
}

// A question with no years comes after those whose years have one story, and before those with two.
fn coverage(next: Question, thinnest: Stretch?) -> Coverage {
  (some(years), some(stretch)) = (next.years, thinnest) else return (1, 0, false)
  (stretch.stories, -stretch.years.count(), stretch.years.count_shared(years) * 2 < years.count())
}
