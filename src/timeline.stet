// How well each year of her life has been covered.
import ./description { Description }
import ./question { Question, Year, Years }

// A run of years that all come up in the same number of stories. With none, it's a gap.
pub data Stretch { years: Years, stories: Int }

// The stretches are in order, from the first year that any question or told story names to the
// last.
pub data Timeline { stretches: List<Stretch> }

pub fn Timeline.new(questions: [Question], told: [Description]) -> Timeline {
  covered = told.filter_map(story => story.years)
  named = questions.filter_map(each => each.years) + covered
  first = named.map(years => years.first).min() else return Timeline { stretches: [] }
  last = named.map(years => years.last).max() else panic("there's a first year, so there's a last")

  var stretches = List<Stretch>()
  for year in first..=last {
    stories = covered.count(years => years.has(year))
    if edit stretches.last() is some(latest) and latest.stories == stories {
      latest.years.last = year
    } else {
      stretches.push(Stretch { years: Years { first: year, last: year }, stories })
    }
  }

  Timeline { stretches }
}

pub fn Timeline.span(self) -> Years? {
  Years { first: (try @stretches.first()).years.first, last: (try @stretches.last()).years.last }
}

// Returns the least covered stretch that these years touch. If several tie, it's the longest, and
// then the one that has most of these years.
pub fn Timeline.thinnest(self, years: Years) -> Stretch {
  touched = @stretches.filter(stretch => stretch.years.overlaps(years))
  touched.min_by(
    stretch => (stretch.stories, -stretch.years.count(), -stretch.years.count_shared(years))
  ) else panic("the years are on the timeline")
}
