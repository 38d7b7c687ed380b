# Reviews

## 2027-01-08, of commit f5f0dbe

No wrong layout, split, sheet, map or transcript was found. There's one very small bug.

### Tried
- 5,000 random quizzes against a model of my own that tries every split. They had leaders, openings,
  closings, `keep`, second tries, ties, and cassettes within 1 ms of an exact fit. Every refusal,
  sheet, map and transcript agreed, with motors from 1% to 1000% and presses at the edges of
  pauses, passages, leaders and swaps.
- 9,000 runs on files with random damage. None panicked, and no refusal printed part of an answer.
- Odd times, buttons and lamps, the limit of 31 years, byte order marks, other encodings, CR LF,
  invisible characters, and words that look like comments.
- A file cut short, a link, a folder, swapped files, the tool piped into itself, and a full disk.
- 100,000 questions on one to thousands of cassettes, 200,000 tries, 500,000 hints, 300,000 presses
  and 100,000 pupils. Each run took under half a second, and at most 250 MB.

### Bugs
1. **The help exits with the wrong code if it can't be written.** No quiz is affected.
   - Input: `quiztape --help > /dev/full`.
   - Right answer: exit code 2. README.md gives 2 for a failed write, and 101 for a bug.
     `quiztape cues QUIZ > /dev/full` does exit with 2.
   - What it did: printed "The program couldn't write its standard output." and exited with 101.

### For the owner to decide
Each of these was seen, and follows NOTES.md or a ticket, but could hurt a user.
1. **A story can be cut off from its question.** A `say` between two questions stays with the earlier
   one. Take `cassette 25`, a question of 9 s, `say 10 Story`, and a 9 s question about the story.
   The story ends cassette 1, and its question starts cassette 2, with no warning. `keep` before the
   `say` is refused. `keep` after it works, but ties on the earlier question too. Should a `say` be
   able to go with the next question?
2. **A second `opening` or `closing` drops the first, with no warning.** They look like `say` lines,
   so an author may write two. With `closing 1 Well done.` and `closing 3 Put in the next cassette.`,
   "Well done." is on no cassette. Likewise, where two quiz files' settings are put together, the
   later `cassette` or `fastest` wins. Should a repeated setting be refused?
3. **The error for a quiz that doesn't fit can blame the wrong question.** Take `cassette 20`,
   `opening 8 o`, and questions with `ask 1`, `ask 11` and `ask 30`, each with `pause 1` and
   `reply ABCD 1 r`. The second is said to need 0:21.155, though it fits beside the first. Shortening
   it doesn't help, and shortening only the third does. Should the blame skip such a question?
4. **A transcript doesn't say when a passage was missed altogether.** Take `ask 1 q`, `pause 1`,
   `reply A 6 a`, `reply BCD 1 b`, `say 2 Shared` and `hint BCD 5 h`. A pupil with `press B at 6`
   never hears "Shared", and no line says so. The skip is a settled rule. Should it be pointed out?
5. **The map can show a question with no pause.** With `ask 150`, `pause 1` and `reply ABCD 30`, no
   row has a `*`. The cue sheet is right.

Two more were tried, and the owner has settled them already. A pupil who presses nothing is praised
in examples/market.quiz, and a motor above `fastest` clips a reply with no warning.
