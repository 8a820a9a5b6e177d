// Everything that he has marked, over all the sittings, and where each mark falls on its sitting's
// recording. There are no ports here, so the caller says what time it is.
import ./description { Description }
import ./question { Minutes, Question }
import ./subject { Subject }

// How long a sitting should last, and how much of its end is kept gentle.
pub data Plan { minutes: Minutes, closing_minutes: Minutes } where closing_minutes <= minutes

pub fn Plan.length(self) -> Duration { 1m * @minutes }
pub fn Plan.closing_start(self) -> Duration { 1m * (@minutes - @closing_minutes) }
pub fn Plan.closing_length(self) -> Duration { 1m * @closing_minutes }

pub fn Plan.is_closing(self, position: Duration) -> Bool {
  claim result == (position >= 1m * (@minutes - @closing_minutes))

  position >= @closing_start()
}

// A story is known by the place in the journal of the mark that began it.
pub type StoryId = Int

pub type Event =
  | started(Plan)
  | asked(Question)
  | own_story  // She began one unasked.
  | good_moment
  | refused(List<Subject>)   // She declined the story under way.
  | declined_next(Question)  // She declined the suggestion, and any story goes on.
  | declined(List<Subject>)  // The same for a listed subject, or in older folders a suggestion's.
  | reopened(Subject)
  | paused
  | resumed
  | ended
  // He closed an unfinished sitting with e. This has the time of the mark before it.
  | end_not_marked
  // He described a story of her own, which closes subjects if she had declined it. This too has the
  // time of the mark before it.
  | described(story: StoryId, description: Description, closes: List<Subject>)

// Returns the subjects that stand declined because of this event.
pub fn Event.closed_subjects(self) -> List<Subject> {
  match self {
    :refused(subjects) | :declined(subjects) | :described(_, _, subjects) => subjects
    :declined_next(shown) => shown.subjects()
    :started(_) | :asked(_) | :own_story | :good_moment | :reopened(_) => []
    :paused | :resumed | :ended | :end_not_marked => []
  }
}

// `at` is the time of day, and `position` is the time on the recording.
pub data Entry { at: Moment, position: Duration, event: Event }

// What the recorder is doing, as far as he has told us.
pub type Recorder = off | running | paused

pub type Journal {
  pub readonly entries: List<Entry> = [],
  pub readonly recorder: Recorder = :off,
  declined_keys: Set<Text> = Set(),
}
  claim @recorder == recorder_after(@entries)
  claim every key: Text { @declined_keys.has(key) == stands_declined(@entries, key) }

  // Between sittings there's no plan, and no story to decline.
  claim (@recorder is :off) == (plan_under_way(@entries) is none)
  claim if @recorder is :off { story_under_way(@entries) is none }

  // **Index times.** Each is the time since its sitting started, less exactly the pauses.
  claim every i in 0..@entries.size {
    @entries[i].position.micros() == recorded_micros(@entries[..i + 1], @entries[i].at)
  }

  claim every entry in @entries { entry.position >= 0s }

  // No recording began before the earliest Moment, so a sum of times is never clamped.
  claim if @recorder is not :off and @entries.last() is some(last) {
    last.position.micros() <= last.at.micros() + (1 << 59)
  }

pub fn Journal.new() -> Journal { Journal {} }

// Returns the time on the recording. After a sitting has ended, that's the recording's length.
pub fn Journal.position(self, now: Moment) -> Duration {
  require @is_in_order(now)

  claim result.micros() == recorded_micros(@entries, now)

  last = @entries.last() else return 0s
  if @recorder is :running { last.position + (now - last.at) } else { last.position }
}

pub fn Journal.is_declined(self, topic: Subject) -> Bool {
  claim result == stands_declined(@entries, topic.key())

  @is_key_declined(topic.key())
}

pub fn Journal.is_key_declined(self, key: Text) -> Bool {
  claim result == stands_declined(@entries, key)

  @declined_keys.has(key)
}

// Time can't go back within a sitting. Between sittings it can, when a wrong clock is put right.
pub fn Journal.is_in_order(self, now: Moment) -> Bool {
  @recorder is :off or if @entries.last() is some(last) { last.at <= now } else { true }
}

pub fn Journal.has_own_story(self, id: StoryId) -> Bool {
  @entries.get(id) is some(entry) and entry.event is :own_story
}

// Gives the recorder's next state, or none if the event can't happen in this one.
table transition(recorder: Recorder, event: Event) -> Recorder? {
  :off                | :started(_)                  => :running
  :running            | :asked(_) or :good_moment    => :running
  :running            | :own_story                   => :running
  :running            | :paused                      => :paused
  :paused             | :resumed                     => :running
  :running or :paused | :ended or :end_not_marked    => :off
  :running or :paused | :refused(_)                  => recorder
  _                   | :declined_next(_)            => recorder
  _                   | :described(_, _, _)          => recorder
  _                   | :declined(_) or :reopened(_) => recorder
  _                   | _                            => none
}

// Returns false, and changes nothing, if the event can't happen now.
pub fn Journal.add(edit self, event: Event, now: Moment) -> Bool {
  claim result
    == ((old self).is_in_order(now)
      and transition(old @recorder, event) is not none
      and not (event is :described(id, _, _) and not (old self).has_own_story(id)))
  claim if not result { identical(self, old self) }
  claim if result {
    @entries.last() is some(last)
      and last.at == now
      and last.event == event
      and @entries == old @entries + [last]
  }

  if not @is_in_order(now) { return false }
  if event is :described(id, _, _) and not @has_own_story(id) { return false }
  recorder = transition(@recorder, event) else return false
  position = if event is :started(_) { 0s } else { @position(now) }
  @entries.push(Entry { at: now, position, event })
  @recorder = recorder
  @declined_keys.extend(event.closed_subjects().map(each => each.key()))
  if event is :reopened(topic) { _ = @declined_keys.swap_remove(topic.key()) }
  true
}

// The terms that the claims use. They read only each entry's event and its time of day.

// True if she has declined the subject, and he hasn't reopened it since. This doesn't call
// `closed_subjects`, which it's there to check.
pub spec fn stands_declined(entries: [Entry], key: Text) -> Bool {
  last = entries.last() else return false
  match last.event {
    :refused(subjects) | :declined(subjects) | :described(_, _, subjects)
      if subjects.any(each => each.key() == key) => true
    :declined_next(shown) if shown.subjects().any(each => each.key() == key) => true
    :reopened(topic) if topic.key() == key => false
    else => stands_declined(entries[..entries.size - 1], key)
  }
}

// The plan that the latest sitting started with, unless it has ended.
pub spec fn plan_under_way(entries: [Entry]) -> Plan? {
  last = entries.last() else return none
  match last.event {
    :started(plan) => plan
    :ended | :end_not_marked => none
    else => plan_under_way(entries[..entries.size - 1])
  }
}

// The story that began last, unless she has declined it or its sitting has ended.
pub spec fn story_under_way(entries: [Entry]) -> Int? {
  claim if result is some(story) { 0 <= story < entries.size }

  last = entries.last() else return none
  match last.event {
    :asked(_) | :own_story => entries.size - 1
    :refused(_) | :ended | :end_not_marked => none
    else => story_under_way(entries[..entries.size - 1])
  }
}

// A story of her own has the latest that he gave it, if any.
pub spec fn description_of(entries: [Entry], story: Int) -> Description? {
  last = entries.last() else return none
  match last.event {
    :asked(asked) if story == entries.size - 1 => Description.of(asked)
    :own_story if story == entries.size - 1 => none
    :described(id, description, _) if id == story => description
    else => description_of(entries[..entries.size - 1], story)
  }
}

pub spec fn description_under_way(entries: [Entry]) -> Description? {
  description_of(entries, try story_under_way(entries))
}

// True if she declined the story while it was under way.
pub spec fn was_refused(entries: [Entry], story: Int) -> Bool {
  claim if result { story < entries.size and story_under_way(entries) != story }

  last = entries.last() else return false
  earlier = entries[..entries.size - 1]
  (last.event is :refused(_) and story_under_way(earlier) == story) or was_refused(earlier, story)
}

// What the story covers, which is nothing if she declined it.
pub spec fn story_told(entries: [Entry], story: Int) -> Description? {
  if was_refused(entries, story) { none } else { description_of(entries, story) }
}

// The questions that she has ever declined, each with the tags that it had then. A story of her own
// counts under the description that it had then, and under each later one.
pub spec fn questions_declined(entries: [Entry]) -> [Description] {
  last = entries.last() else return []
  earlier = entries[..entries.size - 1]
  declined = questions_declined(earlier)
  match last.event {
    :refused(_) if description_under_way(earlier) is some(story) => declined + [story]
    :described(id, description, _) if was_refused(earlier, id) => declined + [description]
    :declined_next(shown) => declined + [Description.of(shown)]
    else => declined
  }
}

pub spec fn recorded_micros(entries: [Entry], now: Moment) -> Int {
  now.micros() - sitting_start(entries, now).micros() - paused_micros(entries, now)
}

// Before the first sitting, this is the time of the first entry, and all the time since is paused.
spec fn sitting_start(entries: [Entry], now: Moment) -> Moment {
  last = entries.last() else return now
  if last.event is :started(_) { return last.at }
  sitting_start(entries[..entries.size - 1], last.at)
}

spec fn paused_micros(entries: [Entry], now: Moment) -> Int {
  last = entries.last() else return 0
  if last.event is :started(_) { return 0 }
  latest = if recorder_after(entries) is :running { 0 } else { now.micros() - last.at.micros() }
  paused_micros(entries[..entries.size - 1], last.at) + latest
}

spec fn recorder_after(entries: [Entry]) -> Recorder {
  last = entries.last() else return :off
  match last.event {
    :started(_) | :resumed => :running
    :paused => :paused
    :ended | :end_not_marked => :off
    else => recorder_after(entries[..entries.size - 1])
  }
}
