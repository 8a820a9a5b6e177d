// Where the conversation has got to, as read from the journal.
import ./description { Description }
import ./journal {
  Journal, Plan, StoryId, description_of, plan_under_way, questions_declined, story_under_way,
  was_refused,
}
import ./question { Minutes, Weight }
import ./subject { Subject }

pub const untitled = "(untitled)"

pub type Origin = asked(likely_minutes: Minutes) | her_own

pub data Story {
  origin: Origin,
  // A story of her own has none until he describes it.
  description: Description?,
  sitting: Int,
  // This is a time on that sitting's recording.
  start: Duration,
  good_moments: Int = 0,
  is_declined: Bool = false,
  // The subjects that declining it has closed, then or at a later description.
  closed: List<Subject> = [],
}

pub fn Story.title(self) -> Text { @description?.title else untitled }
pub fn Story.weight(self) -> Weight { @description?.weight else :medium }

pub fn Story.subjects(self) -> List<Subject> {
  if @description is some(described) { described.subjects() } else { [] }
}

// Returns the subjects that would be declined if he described the story this way.
pub fn Story.would_close(self, description: Description) -> List<Subject> {
  claim every key: Text {
    result.any(each => each.key() == key)
      == (@is_declined
        and description.subjects().any(each => each.key() == key)
        and not @subjects().any(each => each.key() == key))
  }

  if not @is_declined { return [] }
  had = Set.of(@subjects().map(each => each.key()))
  description.subjects().filter(each => not had.has(each.key()))
}

pub data Progress {
  // How many sittings have started.
  sittings: Int = 0,
  // The plan of the sitting that's under way.
  plan: Plan? = none,
  // The stories of every sitting, in the order that they began.
  stories: Map<StoryId, Story> = Map(),
  under_way: StoryId? = none,
  // The questions that she has ever declined, each with the tags that it had then.
  declined_questions: List<Description> = [],
}

pub fn Progress.of(log: Journal) -> Progress {
  claim result.plan == plan_under_way(log.entries)
  claim result.declined_questions == questions_declined(log.entries)
  claim result.under_way == story_under_way(log.entries)
  claim if result.under_way is some(id) { result.stories.has(id) }
  claim every id: StoryId {
    result.stories.get(id)?.description == description_of(log.entries, id)
      and (result.stories.get(id)?.is_declined == true) == was_refused(log.entries, id)
  }

  var progress = Progress {}
  for done, entry in log.entries {
    invariant progress.plan == plan_under_way(log.entries[..done])
    invariant progress.declined_questions == questions_declined(log.entries[..done])
    invariant progress.under_way == story_under_way(log.entries[..done])
    invariant if progress.under_way is some(id) { progress.stories.has(id) }
    invariant every id: StoryId {
      progress.stories.get(id)?.description == description_of(log.entries[..done], id)
    }

    invariant every id: StoryId {
      (progress.stories.get(id)?.is_declined == true) == was_refused(log.entries[..done], id)
    }

    progress.follow(done, entry)
  }

  progress
}

pub fn Progress.story(self, id: StoryId) -> edit Story {
  @stories.get(id) else panic("no story began there")
}

pub fn Progress.current(self) -> read Story? { @stories.get(try @under_way) }

// Lists what she has told in any sitting, including what she's telling now.
pub fn Progress.told(self) -> List<Description> {
  claim every _, story in @stories {
    if not story.is_declined and story.description is some(described) { result.has(described) }
  }

  claim every described in result {
    any _, story in @stories { not story.is_declined and story.description == described }
  }

  @stories.filter_map((_, story) => if story.is_declined { none } else { story.description })
}

pub fn Progress.own_stories(self) -> List<StoryId> {
  @stories.filter_map((id, story) => if story.origin is :her_own { id } else { none })
}

pub fn Progress.untitled(self) -> List<Story> {
  @stories.filter_map((_, story) => if story.description is none { story } else { none })
}

// Counts the stories that have been told on each subject, by the subject's key.
pub fn Progress.stories_by_subject(self) -> Map<Text, Int> {
  var counts = Map<Text, Int>()
  for story in @told() {
    for key in Set.of(story.subjects().map(each => each.key())) { counts.increment(key) }
  }

  counts
}

fn Progress.follow(edit self, place: Size, entry: journal.Entry) {
  (sitting, start) = (@sittings, entry.position)
  match entry.event {
    :started(plan) => {
      @sittings += 1
      @plan = plan
    }
    :asked(asked) => {
      description = Description.of(asked)
      @begin(place, Story { origin: :asked(asked.minutes), description, sitting, start })
    }
    :own_story => @begin(place, Story { origin: :her_own, description: none, sitting, start })
    :described(id, description, closes) => {
      edit story = @story(id)
      story.description = description
      story.closed.extend(closes)
      if story.is_declined { @declined_questions.push(description) }
    }
    :good_moment => if @under_way is some(id) { @story(id).good_moments += 1 }
    :refused(subjects) => if @under_way.take() is some(id) {
      edit story = @story(id)
      (story.is_declined, story.closed) = (true, subjects)
      if story.description is some(described) { @declined_questions.push(described) }
    }
    :declined_next(shown) => @declined_questions.push(Description.of(shown))
    :ended | :end_not_marked => (@plan, @under_way) = (none, none)
    :declined(_) | :reopened(_) | :paused | :resumed => {}
  }
}

fn Progress.begin(edit self, id: StoryId, take story: Story) {
  @stories[id] = story
  @under_way = id
}
