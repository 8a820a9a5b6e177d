// What the pages show, and what the keys do on each.
import server/scenarios { wait }
import ../screen_helpers { down, single_spaced }
import ./machine {
  expect_next, finish, index_lines, on_machine, press, press_until, saved_index, school, screen,
  start_recording,
}

test "Next shows a question's tags, and the gap that it would fill" with scenarios {
  on_machine(() => {
    process = start_recording()
    expect screen(process).contains("│ medium · about 5 min · 1940–1944 · home ")
    expect screen(process).contains("│ No story yet from 1940–1970.")

    press(process, "\r")
    expect_next(process, school)
    expect screen(process).contains("│ medium · about 5 min · 1945–1954 · school ")
    expect screen(process).contains("│ No story yet from 1945–1970.")
  })
}

test "Caps Lock makes no difference in the list of subjects, or at the end" with scenarios {
  on_machine(() => {
    process = start_recording()
    wait(1m)
    press(process, "SD", 1m)
    press(process, "R", 1m - 1500ms)
    for (key, shown) in [("Q", "Next"), ("Q", "End this sitting?"), ("N", "Next")] {
      press(process, key)
      expect screen(process).contains(shown)
    }

    finish(process, "QY")
    expect screen(process).contains("The index is in gran/index.txt")
    expect index_lines()[2..]
      == ["0:01:00  Declined  Grandpa", "0:02:00  Reopened  Grandpa", "0:03:00  End"]
  })
}

test "the main page's letters do nothing in the list of her stories" with scenarios {
  on_machine(() => {
    process = start_recording()
    press(process, "ot")
    before = saved_index()
    for key in "tqsdxno".chars {
      press(process, "{key}")
      expect screen(process).contains("Enter describe") and saved_index() == before
    }
  })
}

test "a subject has one row, under the file's spelling, and counts each story once" with scenarios {
  on_machine(() => {
    process = start_recording()
    press_until(process, "\rot\rThe stove\t\tHOME, home\r", "Described.")
    press(process, "s")
    listed = single_spaced(screen(process))
    expect listed.contains("2 stories home") and listed.lower_ascii().count("home") == 1
  })
}

test "in the form, even a key that only redraws the screen leaves no question selected"
    with scenarios {
  on_machine(() => {
    process = start_recording()
    press_until(process, "ot\rschool{down}", "› {school}")
    press(process, "\x0c")
    expect screen(process).contains(school) and not screen(process).contains("›")
  })
}
