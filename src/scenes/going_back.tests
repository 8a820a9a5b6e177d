// Going back with b to a question that he passed.
import server/scenarios { wait, write_file }
import ../screen_helpers { erase }
import ./machine {
  carry_on, expect_next, grandpa, home, index_lines, launch, life_csv, on_machine, press,
  press_until, saved_index, saved_marks, school, screen, start_recording, stop,
}

test "each b goes back one more pass, and saves nothing" with scenarios {
  on_machine(() => {
    process = start_recording()
    before = saved_marks()
    press(process, "nn")
    expect_next(process, grandpa)
    for question in [school, home, home] {
      press(process, "b")
      expect_next(process, question, is_waiting: true)
    }

    expect screen(process).contains("Nothing to go back to.")
    expect index_lines() == ["Sitting 1", "0:00:00  Start"] and saved_marks() == before
  })
}

test "Enter takes the question that he went back to, and the passes no longer count"
    with scenarios {
  on_machine(() => {
    process = start_recording()
    press(process, "nnbb", 1m)
    press(process, "\r")
    expect_next(process, school)
    expect saved_index().ends_with("Start\n0:01:00  Question  {home} [1940–1944, home]\n")
  })
}

test "the question waits through a good moment, a pause and a story of her own" with scenarios {
  on_machine(() => {
    process = start_recording()
    press(process, "n\r")
    expect_next(process, grandpa)
    for keys in ["b", " ", "p", "p", "o"] {
      press(process, keys)
      expect_next(process, home, is_waiting: true)
    }

    wait(15m - 2500ms)
    expect_next(process, home, is_waiting: true)
    press(process, "\r")
    expect_next(process, grandpa)
    expect saved_index().ends_with("0:15:00  Question  {home} [1940–1944, home]\n")
  })
}

test "n and x act on the question that he went back to" with scenarios {
  on_machine(() => {
    process = start_recording()
    press(process, "nbn")
    expect_next(process, school)
    press(process, "b")
    expect_next(process, home, is_waiting: true)
    wait(2m - 1s)
    press(process, "x")
    expect_next(process, school)
    expect saved_index().ends_with("Start\n0:02:00  Declined  home\n")
  })
}

test "b skips a question that her own story answered, and a story can end the wait" with scenarios {
  on_machine(() => {
    process = start_recording()
    press_until(process, "nnot\r{school}\r", "Described.")
    press(process, "b")
    expect_next(process, home, is_waiting: true)
    press(process, "t\r{erase}{home}\r")
    expect_next(process, grandpa)
  })
}

test "he can go back to the only light question, and take it" with scenarios {
  on_machine(() => {
    process = start_recording()
    press(process, "nnnnn")
    expect_next(process, home)
    press(process, "b")
    expect_next(process, "What made you laugh?", is_waiting: true)
    press(process, "\r")
    expect_next(process, home)
    expect saved_index().ends_with("Question  What made you laugh?\n")
  })
}

test "the question waits through the start, and a restart forgets it and the passes"
    with scenarios {
  on_machine(() => {
    write_file("q.csv", life_csv)
    first = launch()
    press(first, "nnb\r")
    expect_next(first, school, is_waiting: true)
    stop(first, :kill)

    second = carry_on()
    wait(500ms)
    expect_next(second, home)
    press_until(second, "b", "Nothing to go back to.")
  })
}
