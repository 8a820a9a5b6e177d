// A key can be older than it looks. After a stall or a sleep, term_ui may run a timer and draw its
// frame, and only then read the keys that were typed before.
import bytes { Bytes }
import extra/term_ui as ui

const beat = 25ms

type Beats { count: Int = 0 }

Beats is Bytes

// Returns true once, when the frame that first made this call has been drawn, and the keys that
// were typed before then have been handled. A new name starts again.
pub fn is_done(name: Str) -> Bool {
  var is_last_beat = false
  ui.with_state(
    "catch up",
    name,
    Beats {},
    bytes.try_decode<Beats>,
    bytes.encode_to<Beats>,
    (edit beats) => {
      // A stall may use up the whole of the first beat, but the second begins after the frame.
      if beats.count < 2 and ui.after("beat {beats.count}", beat) {
        beats.count += 1
        is_last_beat = beats.count == 2
      }
    },
  )

  is_last_beat
}
