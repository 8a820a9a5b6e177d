// Which questions may be offered at all. No preference in ranking.stet can overrule this.
import ./journal { Journal, Plan, stands_declined }
import ./question { Question }
import ./subject { Subject }

// `position` is the time on the recording.
pub fn may_offer(next: Question, log: Journal, plan: Plan, position: Duration) -> Bool {
  require position >= 0s

  claim if result { is_safe(next, log, plan, position) }

  // Only a refusal rules out a question that isn't difficult.
  claim if next.weight is not :difficult { result == is_safe(next, log, plan, position) }

  if next.subjects.any(each => log.is_declined(each)) { return false }

  // It may have been its own topic when she declined it, and have been given another since.
  if log.is_declined(Subject(next.text)) { return false }

  // A difficult answer should be over by the time that the closing minutes begin.
  next.weight is not :difficult or next.length() <= plan.closing_start() - position
}

// What the interview promises her: no declined subject, and nothing difficult at the close.
pub spec fn is_safe(next: Question, log: Journal, plan: Plan, position: Duration) -> Bool {
  is_closing = position.micros() >= (plan.minutes - plan.closing_minutes) * 60_000_000
  not (is_closing and next.weight is :difficult)
    and not stands_declined(log.entries, next.key())
    and every each in next.subjects { not stands_declined(log.entries, each.key) }
}
