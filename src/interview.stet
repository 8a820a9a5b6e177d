// An interview in progress, and what he can do to it. It knows nothing about the screen.
import ./description { Description }
import ./eligibility { available, is_available, is_safe }
import ./journal {
  Entry, Event, Journal, Plan, StoryId, description_of, description_under_way, plan_under_way,
  questions_declined, recorded_micros, stands_declined, story_told, story_under_way, was_refused,
}
import ./progress { Progress }
import ./question { Question }
import ./ranking { Offer, Pass, suggest }
import ./subject { Subject }

pub type Action =
  | start
  | ask
  | pass
  | go_back
  | mark_own_story
  | describe(StoryId, Description)
  | mark_good_moment
  | decline_current
  | decline_next
  | decline(Subject)
  | reopen(Subject)
  | pause
  | resume
  | end

// Why an action can't be done.
pub table Obstacle | message: Str {
  not_started      | "The sitting hasn't started yet."
  is_paused        | "The recording is paused."
  is_running       | "The recording is already running."
  no_story         | "No story is under way."
  not_her_own      | "That isn't a story of her own."
  no_question      | "There's no question to offer."
  no_pass          | "Nothing to go back to."
  too_late         | "The closing minutes have begun."
  awaits_answer    | "This may not be the same recording."
}

// Why the recorder may have moved on from the open sitting: an earlier run left it open, or he has
// pressed no key for hours.
pub type Interruption = restart | lull

pub type Interview {
  pub readonly questions: Frozen<List<Question>>,
  pub readonly plan: Plan,
  pub readonly log: Journal,
  pub readonly now: Moment,
  // The offer, which is the question that the screen shows under Next.
  pub readonly on_screen: Offer?,
  // The place in the file of the question that Enter, x and n act on. That's the one on the
  // screen, unless time has just changed it and he has yet to see the new one.
  pub readonly for_keys: Size?,
  // This is none unless he has yet to say whether the recorder is still on the open sitting.
  pub readonly interruption: Interruption?,
  new_plan: Plan,
  passed: List<Pass> = [],
}
  claim @log.is_in_order(@now)

  // **Nothing is added to an unfinished sitting** while he has yet to answer.
  claim if @awaits_answer() { @log.recorder is not :off }
  claim every method {
    if @awaits_answer() { identical(@log, old @log) }
  }
  claim every method { @new_plan == old @new_plan }

  // **No mark is ever changed or removed,** by these methods or by one that's added later.
  claim every method { @log.entries.starts_with((old @log).entries) }

  // The claims about the offer would all hold of an interview that had lost its questions.
  claim every method { @questions == old @questions }

  // The closing minutes are those that the sitting started with, even after a restart.
  claim if plan_under_way(@log.entries) is some(started_with) { @plan == started_with }

  // **The offer** is never on a declined subject, and is never difficult in the closing minutes.
  claim if @on_screen is some(offer) {
    position = if @log.recorder is :off { 0s } else { @log.position(@now) }
    offer.index < @questions.size and is_safe(@questions[offer.index], @log, @plan, position)
  }

  // The offer is never out of date. Unless he went back to it, all that `suggest` claims is true
  // of it.
  claim if @on_screen is some(offer) and offer.went_back {
    is_available(@questions[offer.index], @log, @plan, position_in_sitting(@log, @now))
  } else {
    @on_screen == suggest(@questions, @log, @plan, position_in_sitting(@log, @now), @passed)
  }

  // Only time can have ruled out the keys' question. She hasn't declined or answered it.
  claim if @for_keys is some(index) {
    index < @questions.size and is_available(@questions[index], @log, @plan, 0s)
  }

// A sitting that the journal leaves open keeps the plan that it began with.
pub fn Interview.new(
  take questions: List<Question>,
  take log: Journal,
  new_plan: Plan,
  now: Moment,
) -> Interview {
  require log.is_in_order(now)

  claim identical(result.log, old log) and result.now == now
  claim result.questions[..] == old questions
  claim if (old log).recorder is :off { result.plan == new_plan }
  claim result.new_plan == new_plan
  claim result.passed.is_empty() and waiting(result) is none and result.keys_match_screen()
  claim result.interruption
    == if (old log).recorder is :off { none } else { some(Interruption.restart) }

  plan = Progress.of(log).plan else new_plan
  offer = suggest(questions, log, plan, position_in_sitting(log, now))
  interruption: Interruption? = if log.recorder is :off { none } else { :restart }
  Interview {
    questions: Frozen.of(questions),
    plan,
    log,
    now,
    on_screen: offer,
    for_keys: offer?.index,
    interruption,
    new_plan,
  }
}

pub fn Interview.awaits_answer(self) -> Bool { @interruption is not none }

// He has been away for so long that the recorder may no longer be on this sitting.
pub fn Interview.await_answer(edit self) {
  require @log.recorder is not :off

  claim identical(self, Interview { ..old self, interruption: :lull })

  @interruption = :lull
}

// His answer if the recorder is still on the unfinished sitting.
pub fn Interview.carry_on(edit self) {
  claim identical(self, Interview { ..old self, interruption: none })

  @interruption = none
}

// His answer if it isn't. Nobody knows when it stopped, so the sitting ends at its last mark.
pub fn Interview.close_unfinished(edit self) {
  require @awaits_answer()

  claim @log.recorder is :off and not @awaits_answer() and @plan == @new_plan
  claim @passed.is_empty() and waiting(self) is none and @keys_match_screen()
  claim (old @log).entries.last() is some(last)
    and @log.entries == (old @log).entries + [Entry { ..last, event: :end_not_marked }]

  // What she told and declined stands.
  claim every id: StoryId {
    story_told(@log.entries, id) == story_told((old @log).entries, id)
  }

  claim questions_declined(@log.entries) == questions_declined((old @log).entries)
  claim every key: Text {
    stands_declined(@log.entries, key) == stands_declined((old @log).entries, key)
  }

  last = @log.entries.last() else panic("an open sitting has a start")
  if not @log.add(:end_not_marked, last.at) { panic("an open sitting can always be closed") }
  (@interruption, @plan, @passed) = (none, @new_plan, [])
  @on_screen = suggest(@questions, @log, @plan, position_in_sitting(@log, @now), @passed)
  @for_keys = @on_screen?.index
}

pub fn Interview.position(self) -> Duration { position_in_sitting(@log, @now) }

// Between sittings the journal gives the last one's length, but he's waiting to start the next.
fn position_in_sitting(log: Journal, now: Moment) -> Duration {
  require log.is_in_order(now)

  claim result.micros() == if log.recorder is :off { 0 } else { recorded_micros(log.entries, now) }

  if log.recorder is :off { 0s } else { log.position(now) }
}

pub fn Interview.question_on_screen(self) -> Question? {
  claim result == if @on_screen is some(offer) { @questions.get(offer.index) } else { none }

  @questions[(try @on_screen).index]
}

fn Interview.question_for_keys(self) -> Question? {
  claim result == if @for_keys is some(index) { @questions.get(index) } else { none }

  @questions[try @for_keys]
}

pub fn Interview.keys_match_screen(self) -> Bool { @for_keys == @on_screen?.index }

// The offer has been on the screen, so any later key is meant for it.
pub fn Interview.note_shown(edit self) {
  claim identical(self, Interview { ..old self, for_keys: @on_screen?.index })

  @for_keys = @on_screen?.index
}

// Lists every subject in alphabetical order, including those of her own stories, and those that she
// has declined and that the file no longer has.
pub fn Interview.subjects(self) -> List<Subject> {
  so_far = Progress.of(@log)
  her_own = so_far.own_stories().flat_map(id => so_far.story(id).subjects())
  subject.alphabetical(@questions.flat_map(each => each.subjects()) + her_own + @ever_declined())
}

pub fn Interview.declined_subjects(self) -> List<Subject> {
  subject.alphabetical(@ever_declined().filter(each => @log.is_declined(each)))
}

// Lists the subjects that stand declined and that no question in the file has, as after a renaming.
pub fn Interview.declined_but_missing(self) -> List<Subject> {
  in_file = Set.of(@questions.flat_map(each => each.subjects()).map(each => each.key()))
  @declined_subjects().filter(each => not in_file.has(each.key()))
}

fn Interview.ever_declined(self) -> List<Subject> {
  @log.entries.flat_map(entry => entry.event.closed_subjects())
}

pub fn Interview.advance(edit self, now: Moment) {
  require now >= @now or @log.recorder is :off

  claim @now == now and identical(@log, old @log) and @interruption == old @interruption
  claim @passed == old @passed and keeps_waiting(old self, self)

  // **Time alone never changes the question that Enter, x and n act on.**
  claim @question_for_keys() == (old self).question_for_keys()

  @now = now
  @on_screen = renew(@on_screen, @questions, @log, @plan, position_in_sitting(@log, now), @passed)
}

// A question that he went back to comes ahead of the preferences, but only while it may be offered.
fn renew(
  offer: Offer?,
  questions: [Question],
  log: Journal,
  plan: Plan,
  position: Duration,
  passed: [Pass],
) -> Offer? {
  require position >= 0s

  claim if offer is some(shown)
      and shown.went_back
      and shown.index < questions.size
      and is_available(questions[shown.index], log, plan, position) {
    result == offer
  } else {
    result == suggest(questions, log, plan, position, passed) and result?.went_back != true
  }

  is_waiting = offer is some(shown)
    and shown.went_back
    and available(questions, log, plan, position).has(shown.index)
  if is_waiting { offer } else { suggest(questions, log, plan, position, passed) }
}

pub fn Interview.act(edit self, action: Action, now: Moment) {
  require now >= @now or @log.recorder is :off

  claim succeeds == is_possible(old self, action, now)
  claim if fails { identical(self, old self) }
  claim @interruption == old @interruption

  // **Passing and going back mark nothing. Each other action adds one mark:** the one that he asked
  // for, at the moment given.
  claim if action is :pass | :go_back { identical(@log, old @log) }
  claim if succeeds and action is not :pass | :go_back {
    @log.entries.last() is some(added)
      and @log.entries == (old @log).entries + [added]
      and (added.at == now or action is :describe(_, _))
      and is_mark_for(added.event, action, old self)
  }

  // **A description brings no new time into the journal,** so it can't move a sitting's last mark.
  claim if succeeds and action is :describe(_, _) {
    (old @log).entries.last() is some(last)
      and @log.entries.last() is some(added)
      and (added.at, added.position) == (last.at, last.position)
  }

  // It wholly replaces that story's description, and no other's.
  claim if succeeds and action is :describe(story, description) {
    every id: StoryId {
      description_of(@log.entries, id)
        == if id == story { some(description) } else { description_of((old @log).entries, id) }
    }
  }

  // **Going back takes back just one pass:** the latest whose question may be offered.
  claim if succeeds and action is :go_back {
    (old self).pass_to_take_back(now) is some(place)
      and waiting(self) == (old @passed)[place].index
      and @passed == (old @passed)[..place] + (old @passed)[place + 1..]
  }

  claim if succeeds and action is :pass and old @for_keys is some(index) {
    @passed == old @passed + [Pass { index, position: (old self).position() }]
  }

  claim if action is not :pass | :go_back { @passed == old @passed }

  // **That question waits** until he takes, passes or declines it, or it may no longer be offered.
  claim if succeeds and action is :ask | :pass | :decline_next { waiting(self) is none }
  claim if succeeds and action is not :ask | :pass | :decline_next | :go_back {
    keeps_waiting(old self, self)
  }

  // **The keys move on to a new offer only if the action brought it,** or ruled out their question.
  // One that time alone brought has to be shown first.
  claim if action is :mark_good_moment | :pause | :resume { @for_keys == old @for_keys }
  claim if succeeds and action is :ask | :pass | :decline_next | :go_back { @keys_match_screen() }
  claim if succeeds and action is not :ask | :pass | :decline_next | :go_back {
    if @on_screen?.index == (old self).offer_at(now)?.index and is_open(self, old @for_keys) {
      @for_keys == old @for_keys
    } else {
      @keys_match_screen() or action is :mark_good_moment | :pause | :resume
    }
  }

  // The offer and the clock on the screen are then for that moment too.
  claim if succeeds { @now == now }

  // **The question that he takes is safe at that moment,** however old the offer has become.
  claim if succeeds and action is :ask and (old self).question_for_keys() is some(shown) {
    is_safe(shown, old @log, old @plan, (old @log).position(now))
  }

  // **Only he can reopen a subject.** No other action has that as a side effect.
  claim every key: Text {
    if stands_declined((old @log).entries, key) and not stands_declined(@log.entries, key) {
      action is :reopen(topic) and topic.key() == key
    }
  }

  claim if succeeds and action is :decline(topic) { stands_declined(@log.entries, topic.key()) }
  claim if succeeds and action is :decline_next and (old self).question_for_keys() is some(shown) {
    every each in shown.subjects() { stands_declined(@log.entries, each.key()) }
  }

  // **She can always decline the story under way,** even in a pause, and that closes its subjects.
  claim if action is :decline_current and description_under_way((old @log).entries) is some(story) {
    @awaits_answer()
      or (succeeds and every each in story.subjects() { stands_declined(@log.entries, each.key()) })
  }

  // **A question that she declines is remembered,** so that other tags can't bring it back.
  claim if succeeds
      and action is :decline_current
      and description_under_way((old @log).entries) is some(story) {
    questions_declined(@log.entries) == questions_declined((old @log).entries) + [story]
  }

  claim if succeeds and action is :decline_next and (old self).question_for_keys() is some(shown) {
    questions_declined(@log.entries)
      == questions_declined((old @log).entries) + [Description.of(shown)]
  }

  // **Describing a declined story closes the subjects that its last description lacked.** It closes
  // no others, and describing a story that she didn't decline closes none.
  claim if succeeds and action is :describe(id, description) {
    every key: Text {
      stands_declined(@log.entries, key)
        == (stands_declined((old @log).entries, key)
          or (was_refused((old @log).entries, id)
            and has_subject(description, key)
            and not has_subject(description_of((old @log).entries, id), key)))
    }
  }

  // A declined story stays so, and is remembered under its new description as well as its old ones.
  claim if succeeds and action is :describe(id, description) {
    is_declined = was_refused((old @log).entries, id)
    was_refused(@log.entries, id) == is_declined
      and questions_declined(@log.entries)
        == questions_declined((old @log).entries) + if is_declined { [description] } else { [] }
  }

  change = @change_for(action, now)

  // The keys' question depends on what time alone would have offered. That takes a second ranking
  // of all the questions, so this copy is kept to work it out later, and only if it's needed.
  before = copy self

  match change {
    :add_mark(event, at) => if not @log.add(event, at) { fail obstacle_while(@log.recorder) }
    :add_pass(pass) => @passed.push(pass)
    :take_back(place) => @on_screen = Offer { index: @passed.remove(place).index, went_back: true }
  }

  effect = effect_on_offer(action)
  kept = if effect is :uses_up { none } else { @on_screen }
  @now = now
  @on_screen = renew(kept, @questions, @log, @plan, position_in_sitting(@log, now), @passed)

  // A good moment, a pause or a resumption rules out no question.
  prove if effect is :leaves and @for_keys is some(index) {
    is_available(@questions[index], @log, @plan, 0s)
  }

  // What may be offered now could have been at the start.
  prove if @on_screen is some(offer) { is_available(@questions[offer.index], @log, @plan, 0s) }

  @for_keys = before.for_keys_after(effect, now, @log, @on_screen?.index)
}

// What an action does to the journal or to the passes.
type Change = add_mark(Event, at: Moment) | add_pass(Pass) | take_back(place: Size)

// Fails if the action can't be done. Whether the recorder's state allows a mark is left to the
// journal.
fn Interview.change_for(self, action: Action, now: Moment) -> Change {
  require @log.is_in_order(now)

  if @awaits_answer() { fail Obstacle.awaits_answer }
  match action {
    :start => :add_mark(:started(@plan), now)
    :ask => :add_mark(:asked(@question_to_ask(now)), now)
    :pass => {
      index = @for_keys else fail Obstacle.no_question
      :add_pass(Pass { index, position: @position() })
    }
    :go_back => :take_back(@pass_to_take_back(now) else fail Obstacle.no_pass)
    :mark_own_story => :add_mark(:own_story, now)
    :describe(id, description) => @description_mark(id, description)
    :mark_good_moment => :add_mark(:good_moment, now)
    :decline_current => {
      so_far = Progress.of(@log)
      story = so_far.current() else fail Obstacle.no_story
      :add_mark(:refused(story.subjects()), now)
    }
    :decline_next => {
      next = @question_for_keys() else fail Obstacle.no_question
      :add_mark(:declined_next(next), now)
    }
    :decline(topic) => :add_mark(:declined([topic]), now)
    :reopen(topic) => :add_mark(:reopened(topic), now)
    :pause => :add_mark(:paused, now)
    :resume => :add_mark(:resumed, now)
    :end => :add_mark(:ended, now)
  }
}

fn Interview.question_to_ask(self, now: Moment) -> Question {
  require @log.is_in_order(now)

  next = @question_for_keys() else fail Obstacle.no_question

  // After a stall or a sleep, the question that he saw can be much older than the key.
  if next.weight is :difficult and @plan.is_closing(position_in_sitting(@log, now)) {
    fail Obstacle.too_late
  }

  next
}

fn Interview.description_mark(self, id: StoryId, description: Description) -> Change {
  claim if succeeds {
    result is :add_mark(:described(_, _, closes), _) and every key: Text {
      closes.any(each => each.key() == key)
        == (was_refused(@log.entries, id)
          and has_subject(description, key)
          and not has_subject(description_of(@log.entries, id), key))
    }
  }

  if not @log.has_own_story(id) { fail Obstacle.not_her_own }
  closes = Progress.of(@log).story(id).would_close(description)

  // With a time of its own, it would move the end of a sitting that's closed at its last mark.
  :add_mark(:described(id, description, closes), @log.entries[@log.entries.size - 1].at)
}

type Effect = uses_up | replaces | may_change | leaves

table effect_on_offer(action: Action) -> Effect {
  :ask or :pass or :decline_next         => :uses_up
  :go_back                               => :replaces
  :mark_good_moment or :pause or :resume => :leaves
  _                                      => :may_change
}

// Returns the keys' question after an action, given the journal and the offer that it leaves. They
// move on to that offer only if the action brought it, or ruled out the question that they had.
fn Interview.for_keys_after(
  self,
  effect: Effect,
  now: Moment,
  log: Journal,
  offered: Size?,
) -> Size? {
  require @log.is_in_order(now)

  moves_on = match effect {
    :uses_up | :replaces => true
    :may_change => offered != @for_keys
      and (offered != @offer_at(now)?.index
        or not may_still_take(@for_keys, @questions, log, @plan))
    :leaves => false
  }

  if moves_on { offered } else { @for_keys }
}

// Returns the offer that time alone would bring.
fn Interview.offer_at(self, now: Moment) -> Offer? {
  require @log.is_in_order(now)

  renew(@on_screen, @questions, @log, @plan, position_in_sitting(@log, now), @passed)
}

// True unless she has declined or answered the question. How late it is doesn't matter.
fn may_still_take(for_keys: Size?, questions: [Question], log: Journal, plan: Plan) -> Bool {
  for_keys is some(index) and available(questions, log, plan, 0s).has(index)
}

// Returns the place in `passed` of the latest pass whose question may be offered.
fn Interview.pass_to_take_back(self, now: Moment) -> Size? {
  require @log.is_in_order(now)

  claim (result is not none) == any pass in @passed { is_available_at(self, pass.index, now) }
  claim if result is some(place) {
    place < @passed.size
      and is_available_at(self, @passed[place].index, now)
      and every later in @passed[place + 1..] { not is_available_at(self, later.index, now) }
  }

  places = available(@questions, @log, @plan, position_in_sitting(@log, now))
  @passed.find_last_where(pass => places.has(pass.index))
}

table obstacle_while(recorder: journal.Recorder) -> Obstacle {
  :off     => :not_started
  :paused  => :is_paused
  :running => :is_running
}

// The terms that the claims use.

spec fn is_possible(talk: Interview, action: Action, now: Moment) -> Bool {
  if talk.awaits_answer() { return false }
  recorder = talk.log.recorder
  match action {
    :start => recorder is :off
    :ask => recorder is :running
      and talk.question_for_keys() is some(shown)
      and not (shown.weight is :difficult and talk.plan.is_closing(talk.log.position(now)))
    :mark_own_story | :mark_good_moment | :pause => recorder is :running
    :resume => recorder is :paused
    :end => recorder is not :off
    :pass | :decline_next => talk.for_keys is not none
    :go_back => any pass in talk.passed { is_available_at(talk, pass.index, now) }
    :decline_current => story_under_way(talk.log.entries) is not none
    :describe(id, _) => talk.log.entries.get(id) is some(Entry { event: :own_story, .. })
    :decline(_) | :reopen(_) => true
  }
}

spec fn is_available_at(talk: Interview, index: Size, now: Moment) -> Bool {
  talk.questions.get(index) is some(next)
    and is_available(next, talk.log, talk.plan, position_in_sitting(talk.log, now))
}

spec fn is_open(talk: Interview, for_keys: Size?) -> Bool {
  for_keys is some(index)
    and talk.questions.get(index) is some(next)
    and is_available(next, talk.log, talk.plan, 0s)
}

// The place in the file of the question that he went back to, while it's the offer.
spec fn waiting(talk: Interview) -> Size? {
  if talk.on_screen is some(offer) and offer.went_back { offer.index } else { none }
}

spec fn keeps_waiting(earlier: Interview, later: Interview) -> Bool {
  if waiting(earlier) is some(index) and is_available_at(later, index, later.now) {
    waiting(later) == index
  } else {
    waiting(later) is none
  }
}

spec fn has_subject(description: Description?, key: Text) -> Bool {
  description is some(story) and any each in story.subjects() { each.key() == key }
}

// `talk` is the interview as he saw it, before the action.
spec fn is_mark_for(event: Event, action: Action, talk: Interview) -> Bool {
  shown = if talk.for_keys is some(index) { talk.questions.get(index) } else { none }
  match (action, event) {
    (:start, :started(plan)) => plan == talk.plan
    (:ask, :asked(asked)) => shown == asked
    (:decline_current, :refused(subjects)) => match description_under_way(talk.log.entries) {
      some(story) => subjects == story.subjects()
      none => subjects.is_empty()
    }
    (:describe(id, description), :described(story, saved, _)) =>
      story == id and saved == description
    (:decline_next, :declined_next(declined)) => shown == declined
    (:decline(topic), :declined(subjects)) => subjects == [topic]
    (:reopen(topic), :reopened(reopened)) => reopened == topic
    (:mark_good_moment, :good_moment) | (:pause, :paused) | (:resume, :resumed) => true
    (:mark_own_story, :own_story) | (:end, :ended) => true
    else => false
  }
}
