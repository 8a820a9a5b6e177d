# Notes

## Open questions
- **What is a subject?** The spec tags questions with years, people, weight and length, but speaks of declining subjects. Here a question may also name topics, and each topic and each person is a subject. A question with no topic is its own topic.
- **How much does one refusal close?** One key can't say whether she minded the topic or the person, so it declines all of that question's subjects. He can reopen them one at a time. Its years stay open.
- **How long is "never"?** A subject stays declined after a restart and in later sittings, as long as he uses the same folder.
- **When are the closing minutes?** They're the last 10 of a planned 60, unless he gives other numbers, and all the time after that. The plan counts recorded time, so a tea break doesn't use it up.

## Rules that must always hold
1. A subject that she declined is never suggested again unless I reopen it.
2. No difficult question is offered during the closing minutes.
3. Index times match the recording: they leave out exactly the periods that I marked as paused.
4. Something light is saved for the end.
5. Gaps in her life's timeline come before years that we've already covered.
6. Nothing that I marked is lost, even if the program is killed.
