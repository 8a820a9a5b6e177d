// A terminal sends Option with a key as Esc and then that key.
import sim
import server/scenarios { HostProcess, read_file, start_command, wait }
import ../screen_helpers { down, left, shift_tab, up }
import ./machine {
  expect_next, home, index_lines, on_machine, other_keys, press, press_until, saved_index,
  saved_marks, screen, start_recording,
}

// Presses o at 0:01:00, and opens that story's form.
fn open_form() -> HostProcess {
  process = start_recording()
  wait(1m)
  press_until(process, "ot\r", "Her story at 0:01:00")
  process
}

test "Option-Backspace deletes a word in the form" with scenarios {
  on_machine(() => {
    process = open_form()
    press(process, "The flod", 1s)
    press(process, "\x1b\x7f", 1s)
    press(process, "flood and the next spring\r", 1s)
    expect index_lines()
      == ["Sitting 1", "0:00:00  Start", "0:01:00  Story  The flood and the next spring"]
  })
}

test "Option with a letter does nothing in the form, and is Esc and that key elsewhere"
    with scenarios {
  on_machine(() => {
    process = open_form()
    before = saved_index()
    process.type_text("The flood")
    for key in "bfpxo ".chars {
      press(process, "\x1b{key}")
      expect screen(process).contains("Title   The flood\n")
    }

    press(process, "\x1b")
    expect screen(process).contains("1 story is still untitled.")
    expect saved_index() == before
    press_until(process, "s", "So far")
    press(process, "\x1b ")
    expect_next(process, home)
    expect saved_index() == before + "0:01:04  * Good moment\n"
  })
}

// What a terminal sends for each key: any ASCII character, or one of these.
const longer_keys: List<Text> = [
  "é",
  up,
  down,
  left,
  "\x1bOC",
  "\x1b[H",
  shift_tab,
  "\x1b[3~",
  "\x1bOP",
]

fn every_key() -> List<Text> {
  List.filled_by(128, code => "{Char(u8(code))}") + longer_keys
}

// Some terminals send the second for Backspace.
const backspaces: List<Text> = ["\x7f", "\x08"]

test "with any key, Option leaves the form as it was, but for the word that Backspace deletes"
    with scenarios {
  is_selected = each(false, true)
  on_machine(() => {
    process = open_form()
    before = saved_marks()
    process.type_text(if is_selected { "was school{down}" } else { "was school" })
    for key in every_key().filter(key => not backspaces.has(key)) {
      press(process, "\x1b" + key)
      shown = screen(process)
      expect shown.contains("Title   was school\n") and shown.contains("› ") == is_selected
      expect saved_marks() == before
    }

    // The cursor goes back over "ol".
    press_until(process, "{left}{left}\x1b{each(backspaces)}co\r", "Described.")
    expect saved_index().ends_with("0:01:00  Story  was cool\n")
  })
}

const other_pages: List<Text> = ["", "p", "s", "t", "q"]
const page_keys: List<Text> = other_keys + ["O", "c", "e", "\x1b", "\x7f"]

type KeyPicks = List<(u8, u8)> where it.size <= 4

test "outside the form, Esc and a key do the same together as apart" (picks: KeyPicks)
    with scenarios {
  sim.set_max_delay(0s)
  on_machine(() => {
    both = ["apart", "together"].map(name => start_command("q.csv {name}", has_terminal: true))
    (apart, together) = (both[0], both[1])
    for process in both { process.type_text("\ron") }
    for (page, pick) in picks {
      key = page_keys[Int(pick) % page_keys.size]
      for process in both { process.type_text(other_pages[Int(page) % other_pages.size]) }

      // Esc and O may begin an arrow key, so the program waits that long for the rest.
      lag = if key == "O" { 50ms } else { 0s }
      press(apart, "\x1b", 400ms)
      press(together, "\x1b" + key, lag)
      press(apart, key, 300ms - lag)
      expect together.exit_code() == apart.exit_code()
      if apart.exit_code() is not none { return }
      expect read_file("together/index.txt") == read_file("apart/index.txt")
      expect screen(together) == screen(apart)
      for process in both { process.type_text("\x1b") }
      wait(300ms)
    }
  })
}
