# Reviews

## 2027-01-08, at fbd4350
I read the code and its claims, and ran the built program in a terminal. I tried:
- b with each of the other keys, with nothing to go back to, and at a difficult question's time limit.
- 25 odd question files, among them other separators and encodings, stray quotes, repeated columns, invisible characters and a file cut short.
- A journal cut short, links to the folder and to its files, a folder moved or replaced in use, two prompters, edits to the index, a slow disk, kills and a hangup.
- Pastes, windows down to 1×1, and 36 runs of 400 random keys, none of which panicked. With 10,000 questions, a key took about 0.1 s at most.

I didn't try a real laptop's sleep, a full disk or a network disk.

### Bugs, worst first
Each file below has the heading `question,years,topics,people,weight,minutes`, and each folder is new.

**1. Enter and x can act on a question that wasn't showing.** Run this file with `--minutes 12`, on a disk where a sync takes 0.2 s, as under `strace -f -o /dev/null -e inject=fsync,fdatasync:delay_enter=200000`.

    The soldiers?,1944-1950,the war,,difficult,1
    School?,1960,school,,medium,5
    Home?,1900,home,,medium,5
    Laugh?,,,,light,3

- Input: press Enter twice, and Next is "The soldiers?". Press Space at 0:00:59.6, and Enter 0.15 s later, while Next still shows it.
- Right answer: Enter takes "The soldiers?", or marks nothing and says why. The ticket and rule 14 in NOTES.md say that Enter takes the question that's showing.
- What it did: the index gained `0:01:00  Question  Home? [1900, home]`, with no warning. So he asks one question, and another is indexed and used up.
- It takes a stall across a moment when the suggestion changes by itself. With the program stopped for 3 s by SIGSTOP, Enter did the same 4 times out of 4. x then marked `Declined  home`, and left the war open.

**2. A refusal is lost if the folder is replaced while a prompter is running.** This is rare, but a restore or a sync could do it.
- Input: with TICKET.md's file, start a sitting in `gran`, and leave it running. Run `mv gran old; cp -r old gran`. Run a second prompter on `gran`, and press c, x, q, y, which saves `Declined  home`. Press Space in the first.
- Right answer: the second prompter is refused, or the first doesn't save over its marks. NOTES.md says that a folder in use is refused, and that no mark is lost.
- What it did: both ran, and the first overwrote the journal. The next sitting offered "Where did you first live?", on the declined subject. The only signs were "Edited index kept as index-edited-1.txt", and the line in that copy.

**3. In the questions file, a name with nothing visible in it becomes a subject, and closes unrelated questions.** Here `<200B>` is a zero-width space and `<200E>` a direction mark, as a paste can leave in a cell.

    War?,1940-1950,war,<200B>,medium,5
    School?,1960,school,<200B>,medium,5
    Job?,1970,work,<200E>,medium,5
    Laugh?,,,,light,3

- Input: press Enter, and then x on "War?".
- Right answer: only `war` is declined, and Next is "School?" or "Job?". NOTES.md ignores invisible characters, and the form takes such a name as blank.
- What it did: it said "Won't suggest again: war,", and Next was "Laugh?". "School?" and "Job?" were closed too, by a declined subject that shows as an empty row under s.
- A question that's only `<200B>` is accepted too, and is offered as an empty line.

**4. A change of time zone redates earlier sittings.**
- Input: record a sitting with `TZ=Pacific/Auckland`, and open its folder with `TZ=America/Los_Angeles`, as after flying home.
- Right answer: the heading stays `Sitting 1, 2027-01-09 01:55 NZDT`. NOTES.md says that it has the date and time that the computer had at the sitting's start.
- What it did: it became `Sitting 1, 2027-01-08 04:55 PST`. That's the same moment, but not the date that the recorder would have. The old heading survives in index-edited-1.txt.

### For the owner to decide
README.md or NOTES.md allows each of these. I tried them, and they could hurt.
1. **Should Option-Backspace, which deletes a word elsewhere, be harmless in the form?** I typed `The flod`, that key, and `flood and the next spring`. The title was discarded, and the rest acted as keys: two stories, a refusal, four good moments and a pause. None can be taken back, and a stray pause puts every later time out. It goes against the spirit of rule 12.
2. **Should he be told when a question that he went back to stops waiting?** A difficult one of 5 minutes gave way at 0:45:00 with no message, so an Enter with his eyes on her would take another. b then said "Nothing to go back to.", as it also does when such a question was only passed. See the open question in NOTES.md.
3. **Should passes outrank the rule on mood?** With the sample questions, I pressed n 25 times before the start, to look through them. The sitting then opened with three difficult questions in a row.
4. **Should n always change the question?** With only TICKET.md's home, school and job questions, start, and press n, Enter, n. Next is the job question both before and after that last n.
5. **Should the warning about a renamed subject outlast the start?** After she declined Josef and I respelled him Joseph, a question about him was under Next. Enter to start cleared the warning, and left the question.
6. **Should a second Enter be undoable?** It indexes and uses up a question that was never asked, and b can't bring it back.
7. **Should a declined story that's still untitled hold anything back?** After o and d, the suggestions go on as before, under a warning, so the next could be on the very subject.
8. **Should a pasted list of topics be split at its line breaks, as a cell in the file is?** I pasted `the war` and `school` on two lines into a declined story. That closed the single subject `the war school`, and school stayed open. This one isn't in README.md or NOTES.md, but the form does show the joined text.
