// Compares index.txt with a slow model of the recorder, which shares no code with the program.
import sim
import server/scenarios { HostProcess, main_host, wait, write_file }
import ../screen_helpers { erase, recorder_question }
import ./machine {
  Exit, finish, index_lines, launch, on_machine, press, screen, start_program, stop,
}

table Keystroke | keys: Str {
  enter         | "\r"
  mark          | " "
  pause         | "p"
  decline       | "d"
  own_story     | "o"
  describe      | "t\r{erase}Flood\r\x1b"
  pass_and_undo | "nb"
  finish        | "qy"
}

// The separate recorder, and the index that someone with a pen would keep from its counter.
type Tape {
  is_loaded: Bool = false,
  is_rolling: Bool = false,
  counter: Duration = 0s,
  wound_at: MonotonicTime,
  last_key_at: MonotonicTime,
  sittings: Int = 0,
  asked: Int = 0,
  has_story: Bool = false,
  // The place in `lines` of her latest story of her own, and of her declining it.
  own_line: Size? = none,
  own_refusal_line: Size? = none,
  is_story_hers: Bool = false,
  lines: List<Text> = [],
}

fn Tape.wind(edit self) {
  now = Clock.monotonic()
  if @is_rolling { @counter += now - @wound_at }
  @wound_at = now
}

fn Tape.note(edit self, words: Str) {
  (hours, minutes, seconds) = (@counter / 1h, @counter / 1m % 60, @counter / 1s % 60)
  @lines.push("{hours}:{minutes.zero_pad(2)}:{seconds.zero_pad(2)}  {words}")
}

fn Tape.follow(edit self, stroke: Keystroke) {
  @wind()
  @last_key_at = Clock.monotonic()
  match stroke {
    :enter if not @is_loaded => {
      (@is_loaded, @is_rolling, @counter) = (true, true, 0s)
      @sittings += 1
      @lines.push("Sitting {@sittings}")
      @note("Start")
    }
    :enter => if @is_rolling {
      @note("Question  Story {@asked}?")
      (@asked, @has_story, @is_story_hers) = (@asked + 1, true, false)
    }
    :own_story => if @is_rolling {
      (@own_line, @own_refusal_line, @has_story, @is_story_hers) = (@lines.size, none, true, true)
      @note("Story  (untitled)")
    }
    :describe => for line in [@own_line, @own_refusal_line] {
      if line is some(place) { @lines[place] = @lines[place].replace("(untitled)", "Flood") }
    }
    :decline if @has_story and @is_story_hers and @own_line is some(place) => {
      (@own_refusal_line, @has_story) = (@lines.size, false)
      @note(
        if @lines[place].ends_with("Flood") { "Declined  Flood" } else { "Declined  (untitled)" }
      )
    }
    :pass_and_undo => {}
    :mark => if @is_rolling { @note("* Good moment") }
    :pause => {
      if @is_rolling { @note("Pause") }
      @is_rolling = @is_loaded and not @is_rolling
    }
    :decline => if replace(edit @has_story, false) { @note("Declined  Story {@asked - 1}?") }
    :finish => {
      if @is_loaded { @note("End") }
      (@is_loaded, @is_rolling, @has_story) = (false, false, false)
    }
  }
}

// The recorder was stopped while the program was away, and nobody wrote down when.
fn Tape.abandon(edit self) {
  last = @lines.last() else panic("the sitting has no start")
  @lines.push("{last.cut(' ').0}  End not marked")
  (@is_loaded, @is_rolling, @has_story) = (false, false, false)
}

fn Tape.answer(edit self, process: HostProcess, is_same_recording: Bool) {
  expect screen(process).contains(recorder_question)
  if not is_same_recording { @abandon() }
  @last_key_at = Clock.monotonic()
  press(process, if is_same_recording { "c" } else { "e" })
}

// In an open sitting, q alone doesn't stop the program.
type SuddenExit = Exit where it is not :quit
type Slip = freeze | clock_set_back | clock_set_forward
type Mishap = stop(SuddenExit) | slip(Slip)
type Move = type_key(Keystroke) | suffer(Mishap)

// The number sets the wait before the move, and how long a mishap keeps the program away.
type Moves = List<(u8, Move)> where it.size <= 20

// They all rank the same, so they're offered in this order.
fn write_numbered_questions() {
  rows = List.filled_by(25, number => "Story {number}?,,,medium,5\n")
  write_file("q.csv", "question,years,people,weight,minutes\n" + rows.join(""))
}

fn compare_with_recorder(moves: [(u8, Move)]) {
  // A key that the simulator held up would rightly get a later time.
  sim.set_max_delay(0s)
  on_machine(() => {
    write_numbered_questions()
    var process = launch()
    var tape = Tape { wound_at: Clock.monotonic(), last_key_at: Clock.monotonic() }
    for (number, move) in [(u8(0), Move.type_key(:enter))] + moves {
      wait(50ms * Int(number % 50))
      absence = 37s * Int(number)
      is_same_recording = number % 3 != 1

      // Freezes can add up to three hours without a key. If that's near, he waits to be asked.
      if tape.is_loaded and Clock.monotonic() - tape.last_key_at >= 3h - 1s {
        wait(2s)
        tape.answer(process, is_same_recording)
      }

      match move {
        :type_key(stroke) => {
          process.type_text(stroke.keys)
          tape.follow(stroke)

          // The simulator's two clocks differ by up to 1 ms, so after a restart a mark that's right
          // on a second could fall on either side of it. Other waits are multiples of 50 ms.
          if tape.is_rolling and tape.counter == 0s { wait(25ms) }
        }
        :suffer(:stop(exit)) => stop(process, exit)
        :suffer(:slip(:freeze)) => {
          main_host().pause(absence)
          wait(absence)
        }
        :suffer(:slip(slip)) => {
          // The program can only see this between two of its ticks.
          step = 1s + absence
          main_host().move_clock(if slip is :clock_set_back { -step } else { step })
          wait(250ms)
        }
      }

      wait(100ms)
      expect index_lines() == tape.lines
      if process.exit_code() is not none {
        wait(absence)
        process = start_program()
        wait(1s * Int(1 + number % 7))
        if tape.is_loaded { tape.answer(process, is_same_recording) }
        expect index_lines() == tape.lines
      }
    }
  })
}

test "the index matches the recorder over pauses, restarts and several sittings" (moves: Moves)
    with scenarios {
  compare_with_recorder(moves)
}

test "it does so too when two freezes add up to three hours, whichever he answers" with scenarios {
  compare_with_recorder([
    (0, :type_key(:enter)),
    (104, :suffer(:slip(:freeze))),
    (188, :suffer(:slip(:freeze))),
    (each(0, 1), :type_key(:decline)),
    (0, :type_key(:enter)),
  ])
}
