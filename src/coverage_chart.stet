// Draws her life as a strip of years, and lists the subjects that are covered or declined.
import extra/term_ui as ui
import extra/tui { Frame, Run, Style }
import ./interview { Interview }
import ./panels { accent, quiet }
import ./progress { Progress }
import ./question { Years }
import ./subject { Subject }
import ./timeline { Timeline }

const strip_rows = 4

// The strip, and the two lines of subjects.
pub const rows = strip_rows + 2

const max_columns_per_year = 3
const columns_per_label = 6

pub fn show(talk: Interview, so_far: Progress) {
  told = so_far.told()
  life = Timeline(talk.questions, told)
  next = talk.question_on_screen()
  ui.canvas(height: :fixed(strip_rows), (edit frame) => draw_years(edit frame, life, next?.years))

  // The latest come first, since a long line is cut off.
  covered = told.reversed().flat_map(story => story.subjects())
  subject_line("Covered ", subject.distinct(covered))
  subject_line("Declined", talk.declined_subjects())
}

fn subject_line(title: Str, subjects: [Subject]) {
  if subjects.is_empty() { return }
  ui.styled_text(
    [Run { text: "{title}  ", style: quiet }, Run { text: subject.names(subjects) }],
    wraps: false,
  )
}

// The top row points at the next question's years, and below it are the stories and the scale.
fn draw_years(edit frame: Frame, life: Timeline, next: Years?) {
  span = life.span() else return
  width = min(frame.columns, span.count() * max_columns_per_year)
  var next_label_year = span.first.round_up(10), next_label_column = columns_per_label
  frame.put(0, 2, "{span.first}", quiet)
  for column in 0..width {
    years = years_in_column(span, column, width)
    if next is some(offered) and offered.overlaps(years) { frame.put(column, 0, "▾", accent) }

    // Where years share a column, the thinnest is drawn, so that no gap is hidden.
    stories = life.thinnest(years).stories
    frame.put(column, 1, bar(stories), if stories == 0 { quiet } else { Style { color: :green } })

    if years.has(next_label_year) {
      if column >= next_label_column and column + 4 <= frame.columns {
        frame.put(column, 2, "{next_label_year}", quiet)
        next_label_column = column + columns_per_label
      }

      next_label_year += 10
    }
  }
}

fn years_in_column(span: Years, column: Int, width: Int) -> Years {
  first = span.first + column * span.count() / width
  end = span.first + (column + 1) * span.count() / width
  Years { first, last: max(first, end - 1) }
}

table bar(stories: Int) -> Str {
  0    => "·"
  1    => "▄"
  2    => "▆"
  else => "█"
}
