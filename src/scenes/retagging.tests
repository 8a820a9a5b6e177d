// A refusal holds when he changes the tags in the questions file.
import server/scenarios { write_file }
import ../screen_helpers { down }
import ./machine { finish, launch, on_machine, press, press_until, screen }

const josef_csv = """
  question,years,topics,people,weight,minutes
  How did Josef die?,1945,the war,Josef,medium,5
  What made you laugh?,,,,light,3
  """

const tidied_csv = josef_csv.replace("the war,Josef", "war,Joseph")

const josef_warning = "Declined, but no question has these tags now: Josef, the war"

// Holds a whole sitting in which she declines the question about Josef, by d or by x.
fn decline_josef() {
  write_file("q.csv", josef_csv)
  process = launch()
  finish(process, each("\r\rdqy", "\rxqy"))
}

test "a question that she declined waits for its old subjects, whatever its tags" with scenarios {
  on_machine(() => {
    decline_josef()
    write_file("q.csv", tidied_csv)
    process = launch()
    expect screen(process).contains("│ What made you laugh?")
    expect screen(process).contains(josef_warning)

    // The subjects are Josef, Joseph, the war, war and the light question.
    press_until(process, "sr", "Reopened: Josef")
    press(process, "s")
    expect screen(process).contains("│ What made you laugh?")
    press_until(process, "s{down}{down}r", "Reopened: the war")
    press_until(process, "s", "│ How did Josef die?")
  })
}

test "other questions go by their present tags" with scenarios {
  on_machine(() => {
    decline_josef()
    write_file("q.csv", tidied_csv + "\nWhere did you shelter?,1944,war,,medium,5")
    process = launch()
    expect screen(process).contains("│ Where did you shelter?")
    for _ in 0..6 {
      expect screen(process).contains(josef_warning)
      press(process, "n")
      expect not screen(process).contains("How did Josef die?")
    }
  })
}

test "there's no warning while the file still has what she declined" with scenarios {
  on_machine(() => {
    decline_josef()
    write_file("q.csv", josef_csv.replace("the war", each("the war", "The  War")))
    expect not screen(launch()).contains("Declined, but")
  })
}

test "in an older folder, d holds the question back, and x goes by tags alone" with scenarios {
  is_by_d = each(true, false)
  asked = `{"asked":{"text":"How did Josef die?","years":{"first":1945,"last":1945},"subjects":["the war","Josef"],"weight":"medium","minutes":5}}`
  refusal: List<Text> = if is_by_d {
    [asked, `{"refused":["the war","Josef"]}`]
  } else {
    [`{"declined":["the war","Josef"]}`]
  }

  started: List<Text> = [`{"started":{"minutes":60,"closing_minutes":10}}`]
  marks = (started + refusal + [`"ended"`]).map(
    event => `{"at":"2027-01-08T10:00:00Z","event":` + event + "}"
  )
  on_machine(() => {
    write_file("gran/journal.json", `{"marks":[` + marks.join(",") + "]}")
    write_file("q.csv", tidied_csv)
    expect screen(launch())
      .contains(if is_by_d { "│ What made you laugh?" } else { "│ How did Josef die?" })
  })
}
