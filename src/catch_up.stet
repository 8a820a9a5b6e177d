// A key can be older than it looks. After a stall or a sleep, term_ui may run a timer and draw its
// frame, and only then read the keys that were typed before.
import extra/term_ui as ui

const beat = 25ms

// Returns true once, when the frame that first made this call has been drawn, and the keys that
// were typed before then have been handled. A new name starts again.
pub fn is_done(name: Str) -> Bool {
  var is_last_beat = false
  ui.with_state("catch up", name, u8(0), read_count, write_count, (edit beats) => {
    // A stall may use up the whole of the first beat, but the second begins after the frame.
    if beats < 2 and ui.after("beat {beats}", beat) {
      beats += 1
      is_last_beat = beats == 2
    }
  })

  is_last_beat
}

fn read_count(kept: [u8]) -> u8? { kept.first() }
fn write_count(count: u8, edit kept: List<u8>) { kept.push(count) }
