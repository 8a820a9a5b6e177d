// The interview, and the state of the screen around it.
import zone { Zone }
import ./description { Description }
import ./index { timestamp }
import ./interview { Action, Interview }
import ./journal { Entry, Journal, StoryId }
import ./progress { Progress }
import ./story_form { Form }
import ./subject { Subject }

// After this long without a key, the recorder may be on another recording.
const longest_lull = 3h

pub type Page =
  | prompts
  // Nothing that he can do on this page changes the list, so it's sorted just once.
  | subjects(listed: Frozen<List<Subject>>, selected: Size)
  | stories(selected: Size)
  | form(story: StoryId, typed: Form)
  | confirm_end
  | unfinished  // It asks whether the recorder is still on a sitting that was left open.

// The answer to his last key. It stays until the next, since he may not look down for a while.
pub data Notice { text: Text, is_warning: Bool = false }

pub data App {
  talk: Interview,
  local: Zone,
  // The page that he last opened, which `shown_page` may hide.
  page: Page = :prompts,
  last_key_at: Moment,
  notice: Notice? = none,
  // Declined subjects that the file no longer has. He's warned of them until his first mark.
  missing_subjects: List<Subject>,
  // True if the view quit for a Ctrl-C that came straight after Esc, and so looked like Option.
  is_interrupted: Bool = false,
}

pub fn App.new(take talk: Interview, local: Zone) -> App {
  App { last_key_at: talk.now, missing_subjects: talk.declined_but_missing(), talk, local }
}

// The question about an unfinished sitting covers his page until he has answered.
pub fn App.shown_page(self) -> Page {
  if @talk.awaits_answer() { :unfinished } else { @page }
}

// True if he has left an open sitting for too long, and has yet to be asked about it.
pub fn App.must_ask(self, now: Moment) -> Bool {
  @talk.log.recorder is not :off
    and not @talk.awaits_answer()
    and now - @last_key_at >= longest_lull
}

// Returns the open sitting's heading, and the time of its last mark.
pub fn App.unfinished_sitting(self) -> (Text, Duration) {
  entries = @talk.log.entries
  starts = entries.filter(entry => entry.event is :started(_))
  start = starts.last() else panic("an open sitting has a start")
  (index.heading(starts.size, start.at, @local), entries[entries.size - 1].position)
}

pub fn App.carry_on(edit self) {
  if @talk.interruption == :restart {
    @notice = Notice { text: "Carrying on an unfinished sitting." }
  }

  @talk.carry_on()
}

// The next sitting opens as it would in a new run.
pub fn App.close_unfinished(edit self) {
  @talk.close_unfinished()
  (@page, @notice) = (:prompts, none)
  @missing_subjects = @talk.declined_but_missing()
}

pub fn App.act(edit self, action: Action, now: Moment) {
  entries_before = @talk.log.entries.size
  @talk.act(action, now) catch obstacle {
    preface = if action is :go_back { "" } else { "Nothing was marked. " }
    @notice = Notice { text: preface + obstacle.message, is_warning: true }
    return
  }

  added = @talk.log.entries.get(entries_before)
  if added is not none { @missing_subjects.clear() }
  @notice = confirmation(added, @talk.log).map(text => Notice { text })
}

pub fn App.pause_or_resume(edit self, now: Moment) {
  @act(if @talk.log.recorder is :paused { :resume } else { :pause }, now)
}

// Goes back to the main page. A form is discarded, along with any notice of a mistake in it.
pub fn App.leave_page(edit self) {
  if @page is :form(_, _) { @notice = none }
  @page = :prompts
}

pub fn App.open_subjects(edit self) { @page = :subjects(Frozen.of(@talk.subjects()), 0) }

// The latest story is selected.
pub fn App.open_stories(edit self) {
  @page = :stories(max(Progress.of(@talk.log).own_stories().size - 1, 0))
}

// `row` is a place in the list of her stories. It does nothing if the list is empty.
pub fn App.open_form(edit self, row: Size) {
  so_far = Progress.of(@talk.log)
  story = so_far.own_stories().get(row) else return
  form = so_far.story(story).description.map(present => Form.of(present, @talk.questions))
  @page = :form(story, form else Form {})
}

pub fn App.form(self) -> edit Form {
  if edit @page is :form(_, typed) { typed } else { panic("the form isn't open") }
}

// Fills in the form from the selected question, or saves it if none is selected.
pub fn App.submit_form(edit self, story: StoryId, form: Form, now: Moment) {
  if form.selected is some(place) {
    @page = :form(story, Form.of_question(form.matches[place], @talk.questions))
    return
  }

  description = form.read() catch mistake {
    @notice = Notice { text: "Nothing was saved: {mistake.message}.", is_warning: true }
    return
  }

  @act(:describe(story, description), now)
  @page = :prompts
}

fn confirmation(added: Entry?, log: Journal) -> Text? {
  entry = try added
  closed = entry.event.closed_subjects()
  match entry.event {
    :good_moment => "★ Good moment at {timestamp(entry.position)}"
    :described(_, description, _) => confirm_description(description, closed, log)
    :reopened(topic) => "Reopened: {topic.name}"
    // Declining an untitled story closes nothing, and the main page warns of that.
    else => if closed.is_empty() { none } else { "Won't suggest again: {subject.names(closed)}" }
  }
}

fn confirm_description(saved: Description, closes: [Subject], log: Journal) -> Text {
  standing = saved.subjects().filter(each => log.is_declined(each) and not closes.has(each))
  var text = "Described."
  if not standing.is_empty() {
    text.add(" Tagged, but stays declined: {subject.names(standing)}.")
  }

  if not closes.is_empty() { text.add(" Won't suggest again: {subject.names(closes)}") }
  text
}
