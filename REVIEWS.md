# Reviews
Since these were written, the first review's bugs 1 and 2 and the second's bug 1 have been fixed, and each review's question 1 has been answered yes. On the other questions, the owner has decided that the program stays as it is. The other five bugs are still open.

## 2027-01-08, at fbd4350
I read the code and its claims, and ran the built program in a terminal. I tried:
- b with each of the other keys, with nothing to go back to, and at a difficult question's time limit.
- 25 odd question files, among them other separators and encodings, stray quotes, repeated columns, invisible characters and a file cut short.
- A journal cut short, links to the folder and to its files, a folder moved or replaced in use, two prompters, edits to the index, a slow disk, kills and a hangup.
- Pastes, windows down to 1×1, and 36 runs of 400 random keys, none of which panicked. With 10,000 questions, a key took about 0.1 s at most.

I didn't try a real laptop's sleep, a full disk or a network disk.

### Bugs, worst first
Each file below has the heading `question,years,topics,people,weight,minutes`, and each folder is new.

**1. Enter and x can act on a question that wasn't showing.** Run this file with `--minutes 12`, on a disk where a sync takes 0.2 s, as under `strace -f -o /dev/null -e inject=fsync,fdatasync:delay_enter=200000`.

    The soldiers?,1944-1950,the war,,difficult,1
    School?,1960,school,,medium,5
    Home?,1900,home,,medium,5
    Laugh?,,,,light,3

- Input: press Enter twice, and Next is "The soldiers?". Press Space at 0:00:59.6, and Enter 0.15 s later, while Next still shows it.
- Right answer: Enter takes "The soldiers?", or marks nothing and says why. The ticket and rule 14 in NOTES.md say that Enter takes the question that's showing.
- What it did: the index gained `0:01:00  Question  Home? [1900, home]`, with no warning. So he asks one question, and another is indexed and used up.
- It takes a stall across a moment when the suggestion changes by itself. With the program stopped for 3 s by SIGSTOP, Enter did the same 4 times out of 4. x then marked `Declined  home`, and left the war open.

**2. A refusal is lost if the folder is replaced while a prompter is running.** This is rare, but a restore or a sync could do it.
- Input: with TICKET.md's file, start a sitting in `gran`, and leave it running. Run `mv gran old; cp -r old gran`. Run a second prompter on `gran`, and press c, x, q, y, which saves `Declined  home`. Press Space in the first.
- Right answer: the second prompter is refused, or the first doesn't save over its marks. NOTES.md says that a folder in use is refused, and that no mark is lost.
- What it did: both ran, and the first overwrote the journal. The next sitting offered "Where did you first live?", on the declined subject. The only signs were "Edited index kept as index-edited-1.txt", and the line in that copy.

**3. In the questions file, a name with nothing visible in it becomes a subject, and closes unrelated questions.** Here `<200B>` is a zero-width space and `<200E>` a direction mark, as a paste can leave in a cell.

    War?,1940-1950,war,<200B>,medium,5
    School?,1960,school,<200B>,medium,5
    Job?,1970,work,<200E>,medium,5
    Laugh?,,,,light,3

- Input: press Enter, and then x on "War?".
- Right answer: only `war` is declined, and Next is "School?" or "Job?". NOTES.md ignores invisible characters, and the form takes such a name as blank.
- What it did: it said "Won't suggest again: war,", and Next was "Laugh?". "School?" and "Job?" were closed too, by a declined subject that shows as an empty row under s.
- A question that's only `<200B>` is accepted too, and is offered as an empty line.

**4. A change of time zone redates earlier sittings.**
- Input: record a sitting with `TZ=Pacific/Auckland`, and open its folder with `TZ=America/Los_Angeles`, as after flying home.
- Right answer: the heading stays `Sitting 1, 2027-01-09 01:55 NZDT`. NOTES.md says that it has the date and time that the computer had at the sitting's start.
- What it did: it became `Sitting 1, 2027-01-08 04:55 PST`. That's the same moment, but not the date that the recorder would have. The old heading survives in index-edited-1.txt.

### For the owner to decide
README.md or NOTES.md allows each of these. I tried them, and they could hurt.
1. **Should Option-Backspace, which deletes a word elsewhere, be harmless in the form?** I typed `The flod`, that key, and `flood and the next spring`. The title was discarded, and the rest acted as keys: two stories, a refusal, four good moments and a pause. None can be taken back, and a stray pause puts every later time out. It goes against the spirit of rule 12.
2. **Should he be told when a question that he went back to stops waiting?** A difficult one of 5 minutes gave way at 0:45:00 with no message, so an Enter with his eyes on her would take another. b then said "Nothing to go back to.", as it also does when such a question was only passed. See the open question in NOTES.md.
3. **Should passes outrank the rule on mood?** With the sample questions, I pressed n 25 times before the start, to look through them. The sitting then opened with three difficult questions in a row.
4. **Should n always change the question?** With only TICKET.md's home, school and job questions, start, and press n, Enter, n. Next is the job question both before and after that last n.
5. **Should the warning about a renamed subject outlast the start?** After she declined Josef and I respelled him Joseph, a question about him was under Next. Enter to start cleared the warning, and left the question.
6. **Should a second Enter be undoable?** It indexes and uses up a question that was never asked, and b can't bring it back.
7. **Should a declined story that's still untitled hold anything back?** After o and d, the suggestions go on as before, under a warning, so the next could be on the very subject.
8. **Should a pasted list of topics be split at its line breaks, as a cell in the file is?** I pasted `the war` and `school` on two lines into a declined story. That closed the single subject `the war school`, and school stayed open. This one isn't in README.md or NOTES.md, but the form does show the joined text.

## 2027-01-08, a second review, at 6166d33
The code hasn't changed since the review above, so its findings stand. I read the code, and ran the built program in a terminal, looking where that review didn't. I tried:
- Sleeps of up to a week, and a clock set either way during and between runs. A tracer changed what the program's clocks said.
- Folders written by four older builds. Each opened with its index unchanged, and no copy.
- Injected disk errors: a full disk, failing syncs, and disks with no swap, links, locks or permissions. No edit of the index was lost. Nor was any of 300 marks, while another program kept reading the files.
- Marking on every page, function keys, Ctrl-Z, typing ahead through several forms, the form in 3 rows, and 40 stories in the list.
- 12 ways to separate names, 20 pairs of spellings, right-to-left text, 10 time zone settings, and odd paths and options.
- 300 sittings with 10,000 questions. It opened in under 0.2 s, and a mark took under 0.1 s.

I didn't try a real laptop's sleep, or a real full or network disk.

### Bugs, worst first
All four are rare or small. Each uses a new folder, and TICKET.md's file unless it gives another.

**1. Opening an unfinished sitting under a wrong clock, and leaving by q, puts all its later times out.** A computer whose battery died can come back with its clock behind.
- Input: start, press Space at 0:05:00, and press Ctrl-C. With the clock an hour behind the sitting's start, run again and press only q. Put the clock right. Seven minutes after the start, run again, and press c and Space.
- Right answer: the good moment is at 0:07:02, as it was when I left out the middle run. The clock was right in both runs that marked anything. Rule 8 in NOTES.md adds nothing to a sitting until he answers, and q isn't an answer.
- What it did: the middle run changed journal.json. The index then gained `1:12:03  * Good moment`, with no warning, and past the end of the plan.
- README.md warns that a change of clock between runs shifts the times. But here the change was undone before he carried on.

**2. A declined subject comes back under some styles of quotation mark or dash.**

    First?,1900-1950,death,「Sepp」,medium,5
    Second?,1960,play,『Sepp』,medium,5
    Laugh?,,,,light,3

- Input: with those rows under the usual heading, press Enter, and then x on "First?".
- Right answer: Next is "Laugh?", as it is for `O'Brien` and `O’Brien`. NOTES.md ignores the style of quotation marks and dashes in a subject.
- What it did: Next was "Second?", with no warning. So it was for `“Sepp”` and `「Sepp」`, for `O'Brien` and `O＇Brien` (U+FF07), and for `Jean-Paul` and `Jean−Paul` (U+2212, a minus sign). Most of those come from a Chinese or Japanese keyboard.

**3. The copy of a private index can be read by other users.**
- Input: under a umask of 022, run `mkdir gran`, and hold a sitting there. Run `chmod 600 gran/*`, add a note to index.txt, and run again.
- Right answer: index-edited-1.txt is as private as the index that it copies.
- What it did: index.txt and journal.json stayed at mode 600, but the copy, with the note, had mode 644. A folder that the program made itself is private, so it hides this.

**4. Invisible direction marks are shown and indexed as `�`.** Hebrew or Arabic text can have them, and so can a pasted name.
- Input: describe a story as "The flood", and paste `<202A>Josef<202C>` as its people.
- Right answer: the name reads `Josef`, as it did where he copied it.
- What it did: the index has `Story  The flood [�Josef�]`, and the screen has the same. A question in the file with `<200F>` at each end was shown and indexed with `�` at each end.

### For the owner to decide
README.md or NOTES.md allows each of these, or says nothing. I tried them, and they could hurt.
1. **Should it ask whether it's the same recording after a long sleep, as it does after a restart?** I left a sitting running, as if the lid were closed without q, and woke it a week later. Enter, meant for a new recording, used up a question and indexed it at `168:00:01`. That's the fault of an earlier ticket, by another route.
2. **Should it say when it makes a new folder, and show which folder it has?** After she declined home in `gran`, I mistyped it as `grna`. Next was "Where did you first live?", and the only sign was "Sitting 1".
3. **Should d on the other pages still decline the story under way?** s is beside d. I took the home question, and pressed s and d. That declined Grandpa, the first row, and left home open. After a stray q or t, d does nothing, and doesn't say so. Nor does a letter typed on a Cyrillic layout.
4. **Should Ctrl-Z be ignored?** It's a natural try at undo, and it suspends the program. Space, d and p then went to the shell and marked nothing, while the sitting's clock ran on. Running it again said "another prompter is using it". Only `fg` brought it back, and README.md doesn't mention that.
5. **If the last save fails, should it list the refusals that weren't saved?** On a full disk she declined home before the start, and school after it. The printed index had only school. It said to copy the index, but not that both must be declined again, and the next run offered the home question.
6. **Should a declined story's subject that no question has be warned of at the save?** I described one with the topic `school days`. It said "Won't suggest again: school days", with "What was school like?" under Next. That warning comes only at the next opening.
7. **Should a cell that looks like two names, or like none, be warned of?** After she declined Josef, a question tagged `Josef and Anna` was offered. So it was with `&`, `/`, a Chinese or Arabic comma, a tab, or U+2028 between the names. And `-` for nobody is a person, so one refusal closed another question that had it.
