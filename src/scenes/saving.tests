// No mark is lost to a kill, a failing disk or a second prompter.
import io
import tasks
import server/scenarios { becomes_true, main_host, read_file, remove_file, wait, write_file }
import ./machine {
  Exit, carry_on, cut_power, edited_copies, expect_next, launch, on_machine, press, press_until,
  saved_index, saved_marks, school, screen, start_program, start_recording, stop,
}

const folder_files: List<Text> = ["journal.json", "index.txt"]

fn read_folder() -> List<Text?> { folder_files.map(name => read_file("gran/{name}")) }

// Moves the folder away, and puts a new one with these contents in its place.
fn replace_folder(old_name: Str, contents: [Text?]) {
  main_host().run_function(() => {
    io.rename("gran", "./{old_name}") catch e { panic("can't move the folder: {e}") }
  })

  for place, name in folder_files {
    if contents[place] is some(text) { write_file("gran/{name}", text) }
  }
}

test "after a kill, the marks are kept and the clock still matches the recorder" with scenarios {
  on_machine(() => {
    first = launch()
    press_until(first, "\r\r ", "Good moment at 0:00:00")
    stop(first, :kill)
    _ = tasks.sleep(3m)

    second = carry_on()
    press_until(second, "p", "PAUSED at 0:03:00")
    stop(second, :kill)
    _ = tasks.sleep(20m)

    press_until(carry_on(), "p ", "Good moment at 0:03:00")
    expect saved_index().lines().last_items(4) == [
      "0:00:00  Question  First school? [1946–1950, school]",
      "0:00:00  * Good moment",
      "0:03:00  Pause",
      "0:03:00  * Good moment",
    ]
  })
}

test "an index that a crash left behind the journal is mended at the next start" with scenarios {
  on_machine(() => {
    first = launch()
    press_until(first, "\r", "Recording")
    stale = saved_index()
    press_until(first, " ", "Good moment at")
    whole = saved_index()
    stop(first, :kill)
    if each(true, false) {
      write_file("gran/index.txt", stale)
    } else {
      remove_file("gran/index.txt")
    }

    _ = carry_on()
    expect saved_index() == whole and whole != stale
  })
}

test "whatever fails in a save, no mark that the screen confirmed is lost" with scenarios {
  set_time_limit(120s)
  on_machine(() => {
    first = launch()
    press_until(first, "\r\r ", "Good moment at")
    earlier = saved_index()

    simulate(() => press(first, "d", 100ms))

    last_seen = screen(first)
    is_confirmed = last_seen.contains("Won't suggest again") and not last_seen.contains("Not saved")
    cut_power()

    // The screen is drawn from the journal, so this also shows that the index agrees with that.
    is_declined = screen(carry_on()).contains("Declined  school")
    if is_confirmed { expect is_declined }
    added = saved_index().strip_prefix(earlier) else panic("an earlier mark was lost")
    expect added.lines().map(line => line.cut_text("  ").1)
      == if is_declined { ["Declined  school"] } else { [] }
  })
}

test "whatever fails in a save, a description that the screen confirmed isn't lost" with scenarios {
  set_time_limit(120s)
  on_machine(() => {
    first = launch()
    press_until(first, "\rot\rThe flood", "The flood")
    earlier = saved_index()
    simulate(() => press(first, "\r", 100ms))

    is_confirmed = screen(first).contains("Described.") and not screen(first).contains("Not saved")
    cut_power()

    is_described = screen(carry_on()).contains("The flood")
    if is_confirmed { expect is_described }
    expect saved_index()
      == if is_described { earlier.replace("(untitled)", "The flood") } else { earlier }
  })
}

test "a full disk is reported, and the marks are saved once there's room" with scenarios {
  on_machine(() => {
    process = launch()
    main_host().edit_disk(disk => disk.free_bytes = 0)
    press_until(process, "\r ", "Not saved")
    main_host().edit_disk(disk => disk.free_bytes = 1 << 20)
    expect becomes_true(3s, () => not screen(process).contains("Not saved"))
    expect saved_index().contains("Good moment")
  })
}

test "a mark that's waiting for its save to be retried is saved on the way out" with scenarios {
  exit: Exit = each(:ctrl_c, :sigterm, :hangup)
  on_machine(() => {
    process = launch()
    main_host().edit_disk(disk => disk.free_bytes = 0)
    press_until(process, "\r ", "Not saved")
    main_host().edit_disk(disk => disk.free_bytes = 1 << 20)
    expect not saved_index().contains("Good moment")
    stop(process, exit)
    expect process.wait_for_exit(1s) is not none
    expect saved_index().contains("Good moment")
  })
}

test "an index that can't be saved is printed at the end" with scenarios {
  on_machine(() => {
    process = launch()
    main_host().edit_disk(disk => disk.free_bytes = 0)
    process.type_text("\r qy")
    expect process.wait_for_exit(2s) == 1
    expect screen(process).contains("0:00:00  * Good moment")
  })
}

test "a damaged journal is left alone" with scenarios {
  on_machine(() => {
    write_file("gran/journal.json", "oops")
    expect start_program().wait_for_exit(2s) == 1
    expect read_file("gran/journal.json") == "oops"
  })
}

test "of two prompters that start together on one folder, one is turned away" with scenarios {
  on_machine(() => {
    both = [0, 1].map(_ => start_program())
    _ = tasks.sleep(2s)
    expect both.count(process => process.exit_code() is none) == 1
    expect both.count(process => screen(process).contains("another prompter is using it")) == 1
  })
}

test "a prompter whose folder was replaced doesn't wipe out a refusal in the new one"
    with scenarios {
  on_machine(() => {
    first = start_recording()
    replace_folder("old", read_folder())
    press(first, " ")
    expect not screen(first).contains("Not saved")
    expect saved_index().ends_with("* Good moment\n")

    second = carry_on()
    second.type_text("xqy")
    expect second.wait_for_exit(2s) == 0 and saved_index().contains("Declined  home")
    as_second_left_it = read_folder()

    press_until(
      first,
      " ",
      "Not saved, still trying: the folder has marks that this prompter lacks",
    )
    wait(3s)
    first.type_text("qy")
    expect first.wait_for_exit(2s) == 1 and screen(first).count("* Good moment") == 2
    expect read_folder() == as_second_left_it and edited_copies().is_empty()
    later = launch()
    wait(500ms)
    expect_next(later, school)
  })
}

test "of two prompters that save at once, one is saved and the other says that it isn't"
    with scenarios {
  head_start = 20ms * each(0..16)
  on_machine(() => {
    first = start_recording()
    replace_folder("old", read_folder())
    second = carry_on()
    main_host().set_disk_fault(:slow(20ms))
    press(first, " ", head_start)
    press(second, "x", 5s)
    for (process, event) in [(first, "good_moment"), (second, "declined_next")] {
      expect saved_marks().contains(event) == not screen(process).contains("Not saved")
    }

    expect saved_marks().contains("good_moment") or saved_marks().contains("declined_next")
  })
}
