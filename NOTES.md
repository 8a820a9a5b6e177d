# Notes

## Rules that must always hold
1. A subject that she declined is never suggested again unless I reopen it.
2. No difficult question is offered during the closing minutes.
3. Index times match the recording: they leave out exactly the periods that I marked as paused.
4. Something light is saved for the end, unless I go back to a question with b.
5. Gaps in her life's timeline come before years that we've already covered, unless I go back to a question with b.
6. Nothing that I marked is lost, even if the program is killed.
7. Changing its tags never brings back a question that she declined.
8. After a restart, or three hours without a key, nothing is added to an unfinished sitting until I've said whether it's the same recording.
9. Nothing that I saved in index.txt is lost, even if the program is killed while replacing it.
10. A story of her own keeps the time at which I pressed o. No description moves, adds or removes a time in the index.
11. No description lifts a refusal.
12. Nothing that I type in the form marks, pauses or declines anything before I save it, except Ctrl-G and Ctrl-P.
13. b marks nothing, and never changes the index or its times.
14. The question that Enter takes is the one that's showing under Next. Enter and x never act on a question that time alone swapped in before it was shown.
15. No prompter erases a mark that another has saved.
16. A run that ends before I answer c or e, however it ends, has no effect on any later time.

## Other rules
- Each topic and each person that a question names is a subject. A question with no topic is its own topic.
- One refusal declines all of that question's subjects. He can reopen them one at a time. Its years stay open.
- A subject stays declined after a restart and in later sittings, as long as he uses the same folder.
- The closing minutes are the last 10 of a planned 60, unless he gives other numbers, and all the time after that. The plan counts recorded time, so a tea break doesn't use it up. If she tires early, there's no key that brings them forward.
- A difficult question is offered only if its likely length ends before the closing minutes begin.
- A suggestion is shown only on the main page, so one that time brings while another page is open waits for his return. Until then Enter, x and n act on the one that he last saw, even after a good moment or a pause. But if a key of his changes the suggestion, or declines or answers the one that he saw, the keys typed after it act on the new one.
- Among the questions that may be offered, one that he went back to comes first. Otherwise these preferences apply in order, and then the file's order:
  1. One that he has passed over least often in this run. The count starts again when the closing minutes begin.
  2. Before the closing minutes, not a light one that's needed to fill them. So those come early only if he has passed over or used up everything else.
  3. In the closing minutes, a light one. Before them, a difficult one only during a gentler story: not first, not twice running, and not straight after she declines a story.
  4. One that fits the time left.
  5. One that touches the years with the fewest stories, then the longest such run of years, and then one that's at least half inside such a run. The timeline goes from the first year that any question or story names to the last. A question with no years comes after those whose years have one story.
  6. One with a subject that hasn't come up yet.
- b takes back the latest pass of this run whose question may be offered now, even a pass from before the closing minutes. So it skips a question that's answered, declined, or difficult and would run into the closing minutes. A skipped pass still counts, and b can reach it once its question may be offered again. If all are skipped, there's nothing to go back to.
- The question that he went back to waits under Next, even into the closing minutes, until he takes, passes or declines it, b moves on from it, or it may no longer be offered. After that it's an ordinary question, even if its subject is reopened or the story that answered it is retitled. A restart forgets it, and the passes.
- A question covers all its years and subjects once it's taken, and isn't offered again in any sitting. If she declines it with d, it covers nothing, and can come back when its subjects are reopened.
- A question that she declined by d or x isn't offered while any subject that it had then stands declined, even one that was reopened and declined again. For d, those are the subjects that it had when it was taken. Other questions go by their present tags, and so does one that an older build saved as declined by x.
- A story of her own covers nothing and counts as medium until it's described. Then it counts as a taken question does, by its latest description alone, and a question that has its title's words counts as answered. Stories may share a title. A difficult one is allowed in the closing minutes.
- A story can be tagged with a declined subject. That stays declined, and the screen says so at the save.
- If she declines her own story with d, it covers nothing and its subjects close. If it's untitled, nothing closes, and the main page warns in every run until it's described. It still counts among the untitled.
- Each description of a declined story declines the subjects that the one before it lacked, even one that he had reopened. Those that he takes off stay declined. It counts as a declined question under the description that it had at d, and under each later one. Its Declined line names all that it has closed, once each, in order.
- A description rewords its story's line in place, and that alone makes no copy of the index. It has no time of its own, so it isn't the last mark that an unfinished sitting shows or is closed at.
- The form lists the first five questions that contain the title, even those that are answered, declined or difficult, and none while the title is blank. ↓ selects one from any field. Typing, Tab, or ↑ from the first leaves none selected. A title or a name with nothing visible in it is blank.
- The questions file is never written.
- Questions and subjects are known by their words, ignoring capitals, spaces, invisible characters and the style of quotation marks and dashes. Accents count. A reworded one is a new one, so a renamed subject has to be declined again.
- The warning about declined subjects that no question has is on every page, once he has answered about any unfinished sitting. It stays until his next mark. A start, a reopening or a saved description is one, and n, b, c and e aren't. It includes subjects that only a story of her own has, since a misspelled one holds back no question.
- Until a sitting starts, its time is 0:00:00, however long the last one ran.
- Subjects can be declined and reopened, and her own stories described, before the start and in a pause. Questions, her own stories and good moments can be marked only while recording. The index leaves out what was marked before the start.
- Index times are rounded down to the second. A sitting's heading has the date and time that the computer had at its start.
- A sitting that's carried on keeps its own plan, whatever the options say. The time until he answers c counts like the time away. After e, the next sitting has the options' plan, and what she told and declined stands.
- Any key or paste starts the three hours again, even one that does nothing. Once they're up, the keys that he types before the question appears are dropped, even c, e and q. Ctrl-C still quits.
- After three hours without a key, e and q drop an open form, and e forgets the passes and the question that he went back to, as a restart does.
- Rule 16 is about the question at a restart. While he's asked after three hours, the run still keeps pace with the recorder, so setting the clock then does no harm.
- A file with a mistake, a repeated question or an unknown column is refused, with the line. So is one with anything under a blank heading.
- A new folder is private to the user. A folder is refused if another prompter is using it, its journal is damaged, or it has an index.txt and no journal.
- If a save fails, the interview goes on under a warning, and the save is tried at each mark and each second. If it still fails at the end, the index is printed and the exit code is 1.
- A save fails, and changes nothing, if the folder's journal has a mark that this prompter lacks, or is damaged and may have one. A journal that's missing, or is the start of this prompter's own, is written again. Two prompters' marks are never merged.
- If an edited index can't be copied, it's left alone, the marks are saved in the journal, and that counts as a failed save. On Linux the same goes for an index that another program has open for writing. A read-only index is replaced like any other.
- The copies that a run has made stay named on the screen until it ends, and are printed then. A deleted index is written again, with no copy.
