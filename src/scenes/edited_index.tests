// Nothing that he writes in index.txt is lost when the program replaces it.
import sim
import server/scenarios { becomes_true, main_host, read_file, remove_file, wait, write_file }
import ../screen_helpers { recorder_question }
import ./machine {
  add_note, carry_on, cut_power, edited_copies, edited_copy, finish, launch, leave, on_machine,
  press, press_until, saved_index, saved_marks, screen, sitting_dates, start_program,
  start_recording, stop,
}

fn hold_sitting() {
  process = launch()
  finish(process, "\r\r xqy")
}

test "an index that he edited is kept, at the opening and at a later save" with scenarios {
  on_machine(() => {
    hold_sitting()
    fresh = saved_index()
    first = add_note("Ask Mum about the blue stove")
    process = launch()
    expect edited_copy(1) == first and saved_index() == fresh
    expect screen(process).contains("index-edited-1.txt")

    press_until(process, "\r", "Recording")
    second = add_note("And about the green door")
    press_until(process, " ", "index-edited-2.txt")
    expect edited_copy(2) == second and edited_copy(1) == first and edited_copy(3) is none
  })
}

test "an index that nobody touched makes no copy" with scenarios {
  on_machine(() => {
    for _ in 0..3 { hold_sitting() }
    expect sitting_dates().size == 3 and edited_copy(1) is none
  })
}

test "a copy that's made on the way out is named after the screen has gone" with scenarios {
  on_machine(() => {
    process = launch()
    press_until(process, "\r", "Recording")
    edited = add_note("The blue stove")
    finish(process)
    expect edited_copy(1) == edited and screen(process).contains("gran/index-edited-1.txt")
  })
}

test "if the copy can't be made, the index is left alone and the marks are saved" with scenarios {
  on_machine(() => {
    process = launch()
    press_until(process, "\r", "Recording")
    edited = add_note("The blue stove. ".repeat(10_000))
    main_host().edit_disk(disk => disk.free_bytes = 50_000)
    for marks in 1..=3 {
      press(process, " ", 100ms)
      expect saved_marks().count("good_moment") == marks and screen(process).contains("Not saved")
    }

    expect saved_index() == edited and edited_copy(1) is none
    if each(true, false) {
      process.type_text("qy")
      expect process.wait_for_exit(2s) == 1 and screen(process).contains("* Good moment")
      expect saved_index() == edited
    } else {
      main_host().edit_disk(disk => disk.free_bytes = 1 << 20)
      expect becomes_true(3s, () => not screen(process).contains("Not saved"))
      expect edited_copies() == [edited] and saved_index().count("Good moment") == 3
    }
  })
}

type Chore = add_line | drop_last_line | empty_it | delete_it | mark | restart | close_and_start
type Chores = List<Chore> where it.size <= 12

test "the copies are exactly the edited versions that were replaced, in order" (chores: Chores)
    with scenarios {
  on_machine(() => {
    var process = launch(), expected = List<Text>()
    press_until(process, "\r", "Recording")
    var written = saved_index()
    for number, chore in chores {
      found = read_file("gran/index.txt")
      match chore {
        :add_line => _ = add_note("Note {number}")
        :drop_last_line =>
          write_file("gran/index.txt", saved_index().trim_end().cut_last('\n').0 + "\n")
        :empty_it => write_file("gran/index.txt", "")
        :delete_it => if found is not none { remove_file("gran/index.txt") }
        :mark => press(process, " ")
        :restart | :close_and_start => {
          stop(process, :ctrl_c)
          expect process.wait_for_exit(1s) == 130
          process = start_program()
          press_until(process, if chore is :restart { "c" } else { "e\r" }, "Recording")
        }
      }

      if chore is :mark | :restart | :close_and_start {
        if found is some(text) and text != written {
          expected.push(text)
          expect screen(process).contains("index-edited-{expected.size}.txt")
        }

        written = saved_index()
        expect written.contains("Start") and not written.contains("Note")
      }

      expect edited_copies() == expected
    }
  })
}

// A mark makes fewer calls on files than this.
const enough_operations = 60

test "what he saves at any step of the program's own save is kept, even with a kill then"
    with scenarios {
  set_time_limit(120s)
  (operation, is_killed) = (each(1..=enough_operations), each(false, true))
  on_machine(() => {
    process = launch()
    press_until(process, "\r", "Recording")
    _ = add_note("The blue stove")
    (_, late) = sim.pause_at_file_operation(
      operation,
      1m,
      () => press(process, " "),
      _ => {
        if is_killed { stop(process, :kill) }
        add_note("The green door")
      },
    )

    if operation == enough_operations { expect late is none }
    wait(2s)
    stop(process, :kill)
    _ = carry_on()
    expect edited_copies().any(text => text.contains("The blue stove"))
    if late is some(text) { expect edited_copies().has(text) }
    expect not saved_index().contains("The ")
  })
}

test "whatever fails while an edited index is replaced, the edit isn't lost" with scenarios {
  set_time_limit(120s)
  on_machine(() => {
    process = launch()
    press_until(process, "\r", "Recording")
    edited = add_note("The blue stove")
    simulate(() => press(process, " ", 100ms))

    cut_power()
    expect saved_index() == edited or edited_copy(1) == edited
    _ = carry_on()
    expect edited_copy(1) == edited and not saved_index().contains("stove")
  })
}

test "a copy is made and named even in a run that he leaves without answering" with scenarios {
  on_machine(() => {
    leave(start_recording(), :ctrl_c)
    fresh = saved_index()
    edited = add_note("The blue stove")
    process = start_program()
    press_until(process, "", "Edited index kept as index-edited-1.txt")
    expect screen(process).contains(recorder_question)

    finish(process, "q")
    expect screen(process)
      .contains("Edited index kept as gran/index-edited-1.txt\nThe index is in gran/index.txt")
    expect edited_copies() == [edited] and saved_index() == fresh
  })
}
