// A terminal sends Option or Alt as Esc and then the key. term_ui reads most such pairs as one key,
// and this respells the two that it doesn't.
import screen_io { ScreenIo }

const option_backspace = "\x1b\x7f"
const option_escape = "\x1b[27;3u"

// Wraps the provider of the screen.
pub data OptionKeys {}

pub OptionKeys is ScreenIo {
  forward size, palette, is_full_screen, hold, release, draw, write, wait_for_resize, suspend

  fn read(self, max_bytes: Size) -> ScreenIo.read {
    input = ScreenIo.read(max_bytes)
    if input is :bytes(typed) { :bytes(respell(typed)) } else { input }
  }
}

pub fn respell(typed: [u8]) -> List<u8> {
  var spelled = List<u8>(), at = 0
  while at < typed.size {
    pair = respell_pair(typed[at..])
    if pair is some(key) { spelled.extend(key) } else { spelled.push(typed[at]) }
    at += if pair is none { 1 } else { 2 }
  }

  spelled
}

fn respell_pair(rest: [u8]) -> Str? {
  match rest {
    [0x1b, 0x08, ..] => option_backspace  // Some terminals send Ctrl-H for Backspace.
    [0x1b, 0x1b, '[' | 'O', ..] => none   // The second Esc begins a key such as an arrow.
    [0x1b, 0x1b, ..] => option_escape
    else => none
  }
}
