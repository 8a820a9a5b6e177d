# Life story interview prompter

This is a terminal program for interviewing someone about her life while another device records her. It lets you keep your eyes on her. It times the story that she's telling and suggests the next question, favoring the years that you haven't covered and saving something light for the end. You mark a good moment, or a subject that she'd rather leave, with a single key, and those marks make a timed index to the recording.

## Running a sitting
A sitting is one recording. Build the program, and give it a file of questions and a folder:

    stet build
    tmp/main questions.csv tmp/gran

The folder belongs to one person, and the program makes it if it's missing. **Use the same one for each of her sittings,** since it remembers what she has told and declined. For a real interview, choose somewhere more lasting than tmp/.

A sitting is planned to last 60 minutes. The last 10 are its closing minutes, in which no difficult question is offered. To change those numbers, add options such as `--minutes 45 --closing 5`.

### A first sitting
Run the two commands above, which use the sample questions. You don't need a recorder to try this.

| At | Press | What happens |
|-|-|-|
| 0:00:00 | Enter | The clock starts. In a real sitting, you start the recorder at the same moment. |
| 0:00:10 | Enter | You take the question under Next, "What is the first home you remember? Walk me through it.", and ask it. |
| 0:00:20 | Space | You mark a good moment. |
| 0:00:30 | x | She declines the question that's now under Next, "What did your mother cook on feast days?" Nothing more is suggested about food or Mother. |
| 0:00:40 | o | She begins a story of her own. |
| 0:00:50 | t, Enter, `The flood`, Tab, `1947`, Enter | You give that story a title and a year. |
| 0:01:00 | p, and later p again | You pause for tea, and then resume. The clock stands still in between. |
| 0:01:10 | q, y | You end the sitting, and the program exits. |

Now tmp/gran/index.txt reads like this, with your own date and times:

    Interview index. Times are on the recording, with pauses left out.

    Sitting 1, 2027-03-01 09:00 UTC
    0:00:00  Start
    0:00:10  Question  What is the first home you remember? Walk me through it. [1938–1943, home]
    0:00:20  * Good moment
    0:00:30  Declined  food, Mother
    0:00:40  Story  The flood [1947]
    0:01:00  Pause
    0:01:10  End

Run it again with that folder, and you're in her second sitting. To start afresh, give another folder.

### The keys
| Key | What it does |
|-|-|
| Enter | It starts the sitting. After that, it takes the question under Next, for you to ask. |
| Space or Ctrl-G | It marks a good moment. |
| n | It passes over the question under Next, and offers another. |
| b | It goes back to the question that you last passed, and then to the one before. |
| o | It marks that she has begun a story of her own. |
| t | It lists her own stories. There, Enter describes one. |
| d | It marks that she declines the question that you took, or her own story, and closes its topics and people. |
| x | It does the same for the question under Next. |
| p or Ctrl-P | It pauses or resumes. Press it as you pause or resume the recorder. |
| s | It lists the subjects. There, r reopens one and d declines one. |
| Esc | It goes back to the main page. |
| q, then y | They end the sitting. |

### Your own questions
[questions.csv](questions.csv) is a sample to edit. Its columns may be in any order.

| Column | What it holds |
|-|-|
| question | These are the words to ask. |
| years | Write `1961`, `1955-1958` or nothing. |
| people | Write names with `;` or `,` between them, or nothing. |
| weight | Write `light`, `medium` or `difficult`. |
| minutes | This is the answer's likely length, as a whole number. |
| topics (optional) | These are written like people, and name things such as `the war`. |
| notes (optional) | The program ignores these. |

Each topic and each person is a *subject*, which she can decline. A question with no topic is its own topic.

## How far you can rely on it
The compiler proves these rules, for any questions and any series of actions:
- A subject that she has declined is never suggested again unless you reopen it.
- No difficult question is suggested in the closing minutes.
- Each mark's time is the time since its sitting started, less exactly the periods that you marked as paused.

The proofs cover what happens between an action, such as "decline this story", and its result in memory, which is the suggestion and the list of marks. The keys, the screen, the clock and the files are only tested, and so are the order in which questions are preferred and the rule for when two spellings are one subject. [What's proved](#whats-proved) and [What's only tested](#whats-only-tested) have the full lists, and [Limits](#limits) has the known bugs.

## The fine points

### The suggestion
When the passing of time changes the suggestion, Enter, x and n act on the old one until the new one has been shown, even if the computer stalls. If the old one is difficult and the closing minutes have begun, Enter marks nothing and says why.

A question that you go back to waits under Next until you press Enter, n or x on it, or b again, and that pass no longer counts against it. b skips a question that's answered or declined, or that's difficult and would run into the closing minutes. If the waiting question becomes one of those, the usual suggestions go on. A restart forgets it, and your passes.

### An unfinished sitting
After Ctrl-C or a crash, run it again. It shows the unfinished sitting's number, date and last mark, and asks whether the recorder is still on that recording. It asks the same once **three hours** pass without a key in an open sitting, recording or paused, asleep or awake, and then even your first key on waking marks nothing. Setting the clock doesn't count toward them. Only these keys work there:

| Key | What it does |
|-|-|
| c | It carries on, running or paused, as if the program had never stopped. After the three hours, an open form is as you left it. |
| e | It closes that sitting with `End not marked` at the time of its last mark, and waits for Enter to start the next. |
| q or Ctrl-C | It leaves the sitting unfinished, to ask again next time. |

### Her own stories
Press o when she begins a story unasked, and describe it whenever it suits you, even in a later sitting. Until then it covers nothing, and if she declines it, nothing is closed. Once described, it counts as a question that you took does, and a question with its title's words counts as answered.

The form has a title, years, topics, people and weight, written as in the questions file. Only the title is required. Letters and Space are only text there, so mark with Ctrl-G and Ctrl-P.

| Key | What it does |
|-|-|
| Tab or Shift-Tab | It moves among the fields. |
| ↓ or ↑ | It selects one of the first five questions that contain the title. |
| Enter | It fills every field from the selected question, or saves if none is selected. |
| Option-Backspace or Alt-Backspace | It deletes the word before the cursor. With any other key, Option or Alt does nothing. |
| Esc | It discards your changes. |

A description never reopens a subject. If she declined the story, each subject that you add is declined, and those that you take off stay declined.

### The index
The folder's index.txt is rewritten at every mark and whenever the program starts. If you've edited it, your version is first kept beside it as index-edited-1.txt, or the first free number, and the screen names that copy. A copy is never overwritten. You may get a needless one after a crash, a failed save or a change of time zone.

If the folder gains marks that a running prompter doesn't have, as when it's replaced by a copy and a second prompter is run on that, the first leaves it alone and shows "Not saved" with the reason. It prints its index when you quit. Its unsaved marks are not merged, so decline again any subject among them.

### What's proved
These rules are about the suggestion and the marks in memory, so none of them promises what you see or what's saved.

A question is *eligible* unless she has answered it, a refusal rules it out, or it's difficult and would run into the closing minutes. While you're asked about an unfinished sitting, every action is refused.

**Refusals**
- The suggestion is never tagged with a declined subject. A subject stays declined until you reopen that very subject.
- A question that she declined by d or x isn't suggested while any subject that it had then is declined, whatever its tags are now.
- You can always decline the story under way, the suggestion that was shown or a listed subject, even in a pause. That closes all of its subjects and no others. An untitled story has none yet.

**Her own stories**
- You can mark one whenever the recorder is running, and describe it at any time. A description wholly replaces that story's last one, and no other's.
- No description lifts a refusal. Describing a declined story declines exactly the subjects that its last description lacked. Describing any other story declines none.
- A declined story counts as a declined question, under the description that it had then and under each later one.

**The close**
- The suggestion is never difficult in the closing minutes or in overtime, and a difficult one that was suggested earlier can't be taken then.
- A sitting keeps the closing minutes that it started with.
- Before them, the last eligible light question is held back while there's an eligible heavier one that you haven't passed.
- In them, the suggestion is light if there's an eligible light question that you haven't passed since they began.
- A question that you went back to overrides those last two rules.

**Marks and times**
- An action is refused only if it can't be done then, such as a good moment in a pause. A refused action changes nothing.
- Every other action, except passing and going back, adds exactly the one mark that you asked for. It's timed at the moment of the action, except that a description takes the time of the mark before it.
- Earlier marks are never changed or removed.
- Each mark's time is the time since its sitting started, less exactly the periods marked as paused.

**An unfinished sitting**
- Nothing is added to it from when you're asked until you've answered. Asking and carrying on change nothing else. You're always asked after a restart. That you're asked after three hours is only tested.
- Closing it adds one mark, at the time of its last. What she told and declined stands, and the next sitting has the plan that you gave for this run.

**Suggestions**
- There's a suggestion whenever any question is eligible, and it's always an eligible one.
- A question is answered if you took it, or a story of her own now has its words as a title, unless she declined that story.
- Taking, passing and declining act on one question, which is never one that she has declined or answered. Time alone never changes which, and nor does a good moment or a pause. It becomes the present suggestion when the screen reports that as shown, or when an action of yours uses, changes or rules out the suggestion. That the screen reports it at the right moment is only tested.

**Going back**
- It marks nothing. It takes back exactly one pass, the latest whose question is eligible, and suggests that question. It's refused only if there's no such pass.
- That question stays the suggestion until you take, pass or decline it, you go back again, or it stops being eligible.
- Of your actions, only passing adds a pass, and only going back removes one. When a run begins, and after e, there are no passes and no question is waiting.

### What's only tested
- **The keys and the screen are tested.** The tests check that each key does the right action, and that the screen, which is refreshed four times a second, shows the current suggestion. Enter and x are compared with the last screen over random stalls, and the question after three hours is tried on every page. They also check that only c and e answer for an unfinished sitting, and that you're warned about declined subjects.
- **The form is tested.** The tests check that nothing typed or pasted in it marks anything, even with Option. They cover what its fields mean, which questions it lists, the list of her stories and the reminders about untitled ones.
- **The order of preferences in NOTES.md is compared with a separate model,** over random questions, sittings, going back, stories of her own, descriptions and changes to the tags. That covers whether gaps come first, whether enough is saved to fill the closing minutes, and how your passes count against a question.
- **The times and dates in index.txt are compared with a model of the recorder.** The program runs on a simulated machine, with random keys, descriptions, pauses, sittings, kills, signals, power cuts and clocks set either way. Runs that end without an answer are tried under random wrong clocks.
- **A description is tested to reword its story's lines in place,** and to make no copy of the index.
- **The tests try to lose a mark or a saved description.** They cut the power at each step of a first and a later save, including between the journal and the index, and run the whole program against kills and disk errors in a save. A mark is safe once the screen confirms it with no "Not saved" warning. After a crash index.txt may be behind the journal, until the next run mends it.
- **They try to make a prompter save over a mark that it lacks,** with random journals, and with two prompters saving at once.
- **They try to lose an edit of index.txt.** The copies are compared with random edits. An edit is saved at each step of the program's own save, with and without a kill, and that save is run against power cuts and disk errors.
- **Reading the options, the questions and the journal is tested,** and so is telling when two spellings are one subject or one question. The proofs take all of those as given.

### What's checked as it runs
- Each mark in journal.json is checked against those before it as it's loaded, and its time on the recording is worked out again.
- Nothing proves that the program can't panic. Its indexes and sums are checked as it runs, where the compiler hasn't shown them to be safe.

### Limits
These five bugs are known, and haven't been fixed:
- A change of time zone redates the headings of earlier sittings in the index.
- Corner brackets (`「Sepp」`), a full-width apostrophe or a minus sign make a name another subject, so a declined one can come back under that spelling.
- In the questions file, a name with nothing visible in it is a subject, so declining one question that has it closes the others. A question with nothing visible in it is accepted too.
- In a folder that you made yourself, the copy of a private index can be readable by other users.
- Invisible direction marks, which a pasted name or right-to-left text can have, show as `�` on the screen and in the index.

If you mistype the folder's name, the program starts afresh in a new one, where nothing is declined. The only sign is "Sitting 1" on the screen.

Ctrl-Z suspends the program until you type `fg` in the shell. Meanwhile your keys mark nothing, and a running sitting's time goes on.

Only `;`, `,` and, in the questions file, line breaks separate names. So `Josef and Anna` is one subject, and so is a list that you paste into the form on several lines.

If the last save fails, the index is printed, but the refusals that weren't saved are lost. Make them again in the next run, including any from before the start, which the index leaves out.

Renaming a tag doesn't bring back the question that she declined, but other questions go by their present tags, and the program doesn't guess that "Joseph" is "Josef". When it opens, a warning names each declined subject that no question in the file has, until your next mark. Decline the new name in the list of subjects. A question that an older build saved as declined by x goes by its tags alone.

Only n can be taken back. A second Enter uses up a question, unless you decline it and reopen its subjects, a stray o stays in the index, and an early start or a stray pause shifts the sitting's times.

A suggestion that time brings counts as shown a twentieth of a second after it's sent to the terminal. The program can't tell if the terminal or a remote connection is further behind than that.

A terminal sends Option or Alt with a key as Esc and then that key. So in the form, Esc and a second key count as Option if they come within a twentieth of a second, or both while the program is held up. On the other pages they act as two keys, except that Ctrl-Z and Ctrl-L are ignored as the second.

Times are only as good as the key presses and the computer's clock. Time that the laptop sleeps through counts as recorded, though inside a virtual machine it may be missed. Setting the clock while the program runs does no harm, even if it's restarted afterward. A change that's made while it isn't running can't be seen, and shifts the rest of an unfinished sitting's times if you carry on under it. A run that opens on an unfinished sitting counts as not running if you leave it without answering c or e, so if the clock is wrong, press q, put it right and run again. Keep the folder on a quick disk, since a key that's pressed during a save is timed when the save ends. A pause that's timed late shifts every later time.

On a disk that can't swap two files in one step, as some network disks can't, an edit that's saved in the very instant that index.txt is replaced can be missed.

The window needs about 17 rows of 80 columns, and more for long questions or a long warning. In a smaller one they're cut off.
