# Notes

## Rules that must always hold
1. What she declined is never suggested again unless I reopen it. Changing a question's tags doesn't lift a refusal, and nor does describing a story.
2. No difficult question is offered during the closing minutes.
3. Index times match the recording: they leave out exactly the periods that I marked as paused. A story of her own keeps the time at which I pressed o, and neither a description nor b moves, adds or removes a time.
4. Unless I go back to a question with b, something light is saved for the end, and gaps in her life's timeline come before years that we've already covered.
5. Nothing that I marked, or saved in index.txt, is lost, even if the program is killed or another prompter saves in the folder.
6. After a restart, or three hours without a key, nothing is added to an unfinished sitting until I've said whether it's the same recording. A run that ends before I answer at its start, however it ends, has no effect on any later time.
7. Nothing that I type in the form marks, pauses or declines anything before I save it, except Ctrl-G and Ctrl-P.
8. The question that Enter takes is the one that's showing under Next. Enter and x never act on a question that time alone swapped in before it was shown.

## Other rules

### Subjects and refusals
- Questions and subjects are known by their words, ignoring capitals, spaces, invisible characters and the style of quotation marks and dashes, apart from the styles in README.md's limits. Accents count, and a reworded question is a new one.
- A question whose own words are a declined subject isn't offered, whatever its topics are.
- A question covers all its years and subjects once it's taken. If she declines it with d, it covers nothing, its years stay open, and it can come back when its subjects are reopened.
- A question that she declined waits for the subjects that it had then, even one that was reopened and declined again. For d, those are the subjects that it had when it was taken.
- The warning about declined subjects that no question has is on every page, once he has answered about any unfinished sitting. Of his keys, a start, a reopening and a saved description count as the mark that clears it, and n, b, c and e don't. It includes subjects that only a story of her own has, since a misspelled one holds back no question.

### The suggestion
- The closing minutes include all the time after the plan's end. The plan counts recorded time, so a tea break doesn't use it up. If she tires early, there's no key that brings them forward.
- Among the questions that may be offered, one that he went back to comes first. Otherwise these preferences apply in order, and then the file's order:
  1. One that he has passed over least often in this run. The count starts again when the closing minutes begin.
  2. Before the closing minutes, not a light one that's needed to fill them. So those come early only if he has passed over or used up everything else.
  3. In the closing minutes, a light one. Before them, a difficult one only during a gentler story: not first, not twice running, and not straight after she declines a story.
  4. One that fits the time left.
  5. One that touches the years with the fewest stories, then the longest such run of years, and then one that's at least half inside such a run. The timeline goes from the first year that any question or story names to the last. A question with no years comes after those whose years have one story.
  6. One with a subject that hasn't come up yet.
- A suggestion is shown only on the main page, so one that time brings while another page is open waits for his return.
- b can take back a pass from before the closing minutes. A pass that b skips still counts, and b can reach it once its question may be offered again.
- A question that has stopped waiting after b is an ordinary one, even if its subject is reopened or the story that answered it is retitled.

### Her own stories
- A story of her own counts as medium until it's described. Stories may share a title, and a difficult one is allowed in the closing minutes.
- A story can be tagged with a declined subject, and the screen says at the save that it stays declined.
- If she declines her own story, it covers nothing. If it's untitled, it still counts among the untitled, and the main page warns in every run until it's described.
- A description of a declined story can decline a subject that he had reopened, if the last description lacked it. The story's Declined line names all that it has closed, once each, in order.
- The form lists even those questions that are answered, declined or difficult, and none while the title is blank. ↓ selects one from any field. Typing, Tab, or ↑ from the first leaves none selected.
- In the form, a title or a name with nothing visible in it is blank.

### Sittings and times
- Until a sitting starts, its time is 0:00:00, however long the last one ran.
- Subjects can be declined and reopened before the start and in a pause. Questions, her own stories and good moments can be marked only while recording. The index leaves out what was marked before the start.
- Index times are rounded down to the second. A sitting's heading gives the moment of its start by the computer's clock, in the time zone that the computer has now.
- A sitting that's carried on keeps its own plan, whatever the options say. The time until he answers c counts like the time away.
- Any key or paste starts the three hours again, even one that does nothing. Once they're up, the keys that he types before the question appears are dropped, even c, e and q. Ctrl-C still quits.
- After three hours without a key, e and q drop an open form.

### Files
- The questions file is only read. One with a mistake, a repeated question or an unknown column is refused, with the line. So is one with anything under a blank heading.
- A folder that the program makes is private to the user. A folder is refused if another prompter is using it, its journal is damaged, or it has an index.txt and no journal.
- If a save fails, the interview goes on under a warning, and the save is tried at each mark and each second. If it still fails at the end, the index is printed and the exit code is 1.
- A save fails, and changes nothing, if the folder's journal is damaged and may have a mark that this prompter lacks. A journal that's missing, or is the start of this prompter's own, is written again.
- If an edited index can't be copied, it's left alone, the marks are saved in the journal, and that counts as a failed save. On Linux the same goes for an index that another program has open for writing. A read-only index is replaced like any other.
- The copies that a run has made stay named on the screen until it ends, and are printed then. A deleted index is written again, with no copy.
