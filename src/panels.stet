// Draws the clock, the current story and the next question.
import extra/term_ui as ui
import extra/tui { Run, Style }
import ./description { Description }
import ./index { timestamp }
import ./interview { Interview }
import ./progress { Progress }
import ./question { Question, Weight }

pub const quiet = Style { dim: true }
pub const accent = Style { color: :cyan }

pub fn clock(talk: Interview, so_far: Progress) {
  time = timestamp(talk.position())
  ui.row(gap: 2, () => {
    match talk.log.recorder {
      :off => ui.label("Sitting {so_far.sittings + 1}", style: Style { bold: true })
      :running => ui.label("● Recording {time}", style: Style { color: :green })
      :paused => ui.label(" PAUSED at {time} ", style: Style { color: :yellow, reverse: true })
    }

    ui.label(time_left(talk), style: quiet, align: :right, width: :fill)
  })

  ui.canvas(height: :fixed(1), (edit frame) => {
    for column in 0..frame.columns {
      start = talk.plan.length() / frame.columns * column
      is_past = start < talk.position()
      line = if is_past { "━" } else if talk.plan.is_closing(start) { "┄" } else { "─" }
      frame.put(column, 0, line, if is_past { accent } else { quiet })
    }
  })
}

fn time_left(talk: Interview) -> Text {
  left = talk.plan.length() - talk.position()
  minutes = left.abs().round_up(1m) / 1m
  count = if left < 0s { "{minutes} min over" } else { "{minutes} min left" }
  if talk.plan.is_closing(talk.position()) { "Closing · {count}" } else { count }
}

pub fn current_story(talk: Interview, so_far: Progress) {
  if talk.log.recorder is :off { return ui.text("Press Enter as you start the recorder.") }
  story =
    so_far.current() else return ui.text("Press Enter to take the next question, and then ask it.")
  length = if story.origin is :asked(minutes) { " of about {minutes} min" } else { "" }
  ui.styled_text(
    [
      Run { text: "Now {timestamp(talk.position() - story.start)}", style: Style { bold: true } },
      Run { text: length, style: quiet },
      Run { text: " ★".repeat(story.good_moments), style: Style { color: :yellow } },
    ],
    wraps: false,
  )
  ui.text(if story.origin is :her_own { "Her own story: {story.title()}" } else { story.title() })
  if story.description is some(described) { ui.label(described.tags().join(" · "), style: quiet) }
}

pub fn next_question(talk: Interview) {
  ui.panel("Next", padding: (1, 0), border_style: accent, () => {
    next = talk.question_on_screen() else return ui.text("Nothing is left to offer. Let her lead.")
    ui.text(next.text, style: Style { bold: true })
    ui.styled_text(
      [
        Run { text: next.weight.name, style: Style { color: weight_color(next.weight) } },
        Run { text: " · about {next.minutes} min", style: quiet },
        Run { text: Description.of(next).tags().map(tag => " · {tag}").join(""), style: quiet },
      ],
      wraps: false,
    )
    ui.label(reason(talk, next), style: quiet)
  })
}

table weight_color(weight: Weight) -> tui.Color {
  :light     => :green
  :medium    => :usual
  :difficult => :magenta
}

fn reason(talk: Interview, next: Question) -> Text {
  if talk.on_screen?.went_back == true { return "You went back to this." }
  if next.weight is :light and talk.plan.is_closing(talk.position()) {
    return "Something light to end on."
  }

  if talk.on_screen?.stretch is some(gap) and gap.stories == 0 {
    "No story yet from {gap.years.label()}."
  } else {
    ""
  }
}
