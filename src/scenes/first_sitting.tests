// The first sitting that README.md walks through. If this changes, change that too.
import sim
import server/scenarios { write_file }
import ./machine { expect_next, finish, launch, on_machine, press, saved_index, screen }

const sample: [u8] = embed "../../questions.csv"

test "README.md's first sitting makes the index that it shows" with scenarios {
  sim.set_max_delay(0s)
  on_machine(() => {
    write_file("q.csv", sample)
    process = launch()
    press(process, "\r", 10s + 25ms)
    expect_next(process, "What is the first home you remember? Walk me through it.")
    press(process, "\r", 10s)
    press(process, " ", 10s)
    expect_next(process, "What did your mother cook on feast days?")
    press(process, "x", 10s)
    expect screen(process).contains("Won't suggest again: food, Mother")
    press(process, "o", 10s)
    press(process, "t\rThe flood\t1947\r", 10s)
    press(process, "p", 5m)
    press(process, "p", 10s)
    finish(process, "qy")
    expect saved_index() == """
      Interview index. Times are on the recording, with pauses left out.

      Sitting 1, 2027-03-01 09:00 UTC
      0:00:00  Start
      0:00:10  Question  What is the first home you remember? Walk me through it. [1938–1943, home]
      0:00:20  * Good moment
      0:00:30  Declined  food, Mother
      0:00:40  Story  The flood [1947]
      0:01:00  Pause
      0:01:10  End

      """
  })
}
