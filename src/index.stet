// The timed index: a text to keep beside the recordings, with a section for each sitting.
import zone { Zone }
import ./description { Description }
import ./journal { Entry, Journal }
import ./progress { Progress, Story, untitled }
import ./subject

pub fn render(log: Journal, local: Zone) -> Text {
  var text = "Interview index. Times are on the recording, with pauses left out.\n"
  var sittings = 0, is_in_sitting = false
  var latest_story: Story? = none
  so_far = Progress.of(log)
  for place, entry in log.entries {
    if entry.event is :started(_) {
      sittings += 1
      is_in_sitting = true
      text.add("\n{heading(sittings, entry.at, local)}\n")
    }

    if so_far.stories.get(place) is some(story) { latest_story = story }

    // What was declined or reopened between sittings isn't on any recording.
    if is_in_sitting and line_for(entry, latest_story) is some(line) {
      text.add("{timestamp(entry.position)}  {line}\n")
    }

    if entry.event is :ended | :end_not_marked { is_in_sitting = false }
  }

  text
}

pub fn heading(sitting: Int, start: Moment, local: Zone) -> Text {
  "Sitting {sitting}, {local.format("%Y-%m-%d %H:%M %Z", start)}"
}

fn line_for(entry: Entry, latest_story: Story?) -> Text? {
  match entry.event {
    :started(_) => "Start"
    :asked(asked) => "Question  {title_and_tags(Description.of(asked))}"
    :own_story => "Story  {latest_story?.description.map(title_and_tags) else untitled}"
    :described(_, _, _) => none  // It only rewords its story's lines.
    :good_moment => "* Good moment"
    :refused(_) if latest_story is some(Story { origin: :her_own, closed, .. }) => {
      names = if closed.is_empty() { untitled } else { subject.names(subject.distinct(closed)) }
      "Declined  {names}"
    }
    :refused(_) | :declined(_) | :declined_next(_) =>
      "Declined  {subject.names(entry.event.closed_subjects())}"
    :reopened(topic) => "Reopened  {topic.name}"
    :paused => "Pause"
    :resumed => none  // It's at the same place on the recording as its pause.
    :ended => "End"
    :end_not_marked => "End not marked"
  }
}

fn title_and_tags(story: Description) -> Text {
  if story.tags().is_empty() { story.title } else { "{story.title} [{story.tags().join(", ")}]" }
}

// Rounds down, as a player's counter does, so that seeking there never skips the mark.
pub fn timestamp(position: Duration) -> Text {
  require position >= 0s

  seconds = position.seconds()
  "{seconds / 3600}:{(seconds / 60 % 60).zero_pad(2)}:{(seconds % 60).zero_pad(2)}"
}
