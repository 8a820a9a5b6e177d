// The interview, and the state of the screen around it.
import ./index { timestamp }
import ./interview { Action, Interview }
import ./journal { Entry }
import ./question { Question }
import ./subject { Subject }

pub type Page = prompts | subjects(selected: Size) | confirm_end

// The answer to his last key. It stays until the next, since he may not look down for a while.
pub data Notice { text: Text, is_warning: Bool = false }

pub data App {
  talk: Interview,
  page: Page = :prompts,
  notice: Notice? = none,
  // Declined subjects that the file no longer has. He's warned of them until his first mark.
  missing_subjects: List<Subject>,
  save_problem: Text? = none,
}

// A sitting that was left open last week would give a new recording the wrong times, so he's told.
pub fn App.new(take talk: Interview) -> App {
  missing_subjects = talk.declined_but_missing()
  if talk.log.recorder is :off { return App { talk, missing_subjects } }
  text = "Carrying on an unfinished sitting. For a new recording, end it and run again."
  App { talk, missing_subjects, notice: Notice { text, is_warning: true } }
}

pub fn App.act(edit self, action: Action, now: Moment) {
  entries_before = @talk.log.entries.size
  @talk.act(action, now) catch refusal {
    @notice = Notice { text: "Nothing was marked. {refusal.message}", is_warning: true }
    return
  }

  added = @talk.log.entries.get(entries_before)
  if added is not none { @missing_subjects.clear() }
  @notice = confirmation(added).map(text => Notice { text })
}

fn confirmation(added: Entry?) -> Text? {
  entry = try added
  match entry.event {
    :good_moment => "★ Good moment at {timestamp(entry.position)}"
    :refused(subjects) | :declined(subjects) | :declined_next(Question { subjects, .. }) =>
      "Won't suggest again: {subject.names(subjects)}"
    :reopened(topic) => "Reopened: {topic.name}"
    :started(_) | :asked(_) | :paused | :resumed | :ended => none
  }
}
