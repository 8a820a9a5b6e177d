// Where the conversation has got to, as read from the journal.
import ./journal {
  Journal, Plan, plan_under_way, questions_declined, stories_told, story_under_way,
}
import ./question { Question }

// `start` is a time on the recording.
pub data Story { question: Question, start: Duration, good_moments: Int = 0 }

pub data Progress {
  // How many sittings have started.
  sittings: Int = 0,
  // The plan of the sitting that's under way.
  plan: Plan? = none,
  // The questions that she has answered in any sitting, including the one she's answering now.
  told: List<Question> = [],
  // Those that she has ever declined, each with the tags that it had then.
  declined: List<Question> = [],
  current: Story? = none,
}

pub fn Progress.of(log: Journal) -> Progress {
  claim result.plan == plan_under_way(log.entries)
  claim result.told == stories_told(log.entries)
  claim result.declined == questions_declined(log.entries)
  claim result.current?.question == story_under_way(log.entries)

  var progress = Progress {}
  for done, entry in log.entries {
    invariant progress.plan == plan_under_way(log.entries[..done])

    progress.follow(entry)
  }

  progress
}

// Counts the stories that have been told on each subject, by the subject's key.
pub fn Progress.stories_by_subject(self) -> Map<Text, Int> {
  var counts = Map<Text, Int>()
  for story in @told {
    for key in Set.of(story.subjects.map(each => each.key())) { counts.increment(key) }
  }

  counts
}

fn Progress.follow(edit self, entry: journal.Entry) {
  match entry.event {
    :started(plan) => {
      @sittings += 1
      @plan = plan
    }
    :asked(asked) => {
      @told.push(asked)
      @current = Story { question: asked, start: entry.position }
    }
    :good_moment => if edit @current is some(story) { story.good_moments += 1 }
    :refused(_) => if @current.take() is some(story) {
      _ = @told.pop()
      @declined.push(story.question)
    }
    :declined_next(shown) => @declined.push(shown)
    :ended | :end_not_marked => (@plan, @current) = (none, none)
    :declined(_) | :reopened(_) | :paused | :resumed => {}
  }
}
