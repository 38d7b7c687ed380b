# Reviews

## 2027-01-08, of commit f5f0dbe

No wrong layout, split, sheet, map or transcript was found. There's one very small bug.

### Tried
- 5,000 random quizzes against a model of my own that tries every split. They had leaders, openings,
  closings, `keep`, second tries, ties, and cassettes within 1 ms of an exact fit. Every refusal,
  sheet, map and transcript agreed, with motors from 1% to 1000% and presses at the edges of
  pauses, passages, leaders and swaps.
- 9,000 runs on files with random damage. None panicked, and no refusal printed part of an answer.
- Odd times, buttons and lamps, the limit of 31 years, byte order marks, other encodings, CR LF,
  invisible characters, and words that look like comments.
- A file cut short, a link, a folder, swapped files, the tool piped into itself, and a full disk.
- 100,000 questions on one to thousands of cassettes, 200,000 tries, 500,000 hints, 300,000 presses
  and 100,000 pupils. Each run took under half a second, and at most 250 MB.

### Bugs
1. **The help exits with the wrong code if it can't be written.** No quiz is affected.
   - Input: `quiztape --help > /dev/full`.
   - Right answer: exit code 2. README.md gives 2 for a failed write, and 101 for a bug.
     `quiztape cues QUIZ > /dev/full` does exit with 2.
   - What it did: printed "The program couldn't write its standard output." and exited with 101.

### For the owner to decide
Each of these was seen, and follows NOTES.md or a ticket, but could hurt a user.
1. **A story can be cut off from its question.** A `say` between two questions stays with the earlier
   one. Take `cassette 25`, a question of 9 s, `say 10 Story`, and a 9 s question about the story.
   The story ends cassette 1, and its question starts cassette 2, with no warning. `keep` before the
   `say` is refused. `keep` after it works, but ties on the earlier question too. Should a `say` be
   able to go with the next question?
2. **A second `opening` or `closing` drops the first, with no warning.** They look like `say` lines,
   so an author may write two. With `closing 1 Well done.` and `closing 3 Put in the next cassette.`,
   "Well done." is on no cassette. Likewise, where two quiz files' settings are put together, the
   later `cassette` or `fastest` wins. Should a repeated setting be refused?
3. **The error for a quiz that doesn't fit can blame the wrong question.** Take `cassette 20`,
   `opening 8 o`, and questions with `ask 1`, `ask 11` and `ask 30`, each with `pause 1` and
   `reply ABCD 1 r`. The second is said to need 0:21.155, though it fits beside the first. Shortening
   it doesn't help, and shortening only the third does. Should the blame skip such a question?
4. **A transcript doesn't say when a passage was missed altogether.** Take `ask 1 q`, `pause 1`,
   `reply A 6 a`, `reply BCD 1 b`, `say 2 Shared` and `hint BCD 5 h`. A pupil with `press B at 6`
   never hears "Shared", and no line says so. The skip is a settled rule. Should it be pointed out?
5. **The map can show a question with no pause.** With `ask 150`, `pause 1` and `reply ABCD 30`, no
   row has a `*`. The cue sheet is right.

Two more were tried, and the owner has settled them already. A pupil who presses nothing is praised
in examples/market.quiz, and a motor above `fastest` clips a reply with no warning.

## 2027-01-08, second review, of commit 6a8ac64

No new bug was found. The one above, with `--help`, is still there.

### Tried
- 400 random quizzes of 20 to 150 questions, too long for trying every split. Each split or refusal
  agreed with a model of my own. Each of their 3,064 cassettes had the same sheet as its steps
  written out as a quiz without `cassette`, apart from the lamps' numbers.
- The same quizzes with no leader, against builds from before leaders (6113e92) and before cassettes
  (4d8e462). Every sheet, map and transcript was the same. The 16 given cases pass too.
- Every Unicode character, at the start, middle and end of a passage's words, as its only word, and
  in a comment. Besides what NOTES.md lists, only U+10FE80 to U+10FEFF, which are for private use,
  are refused. No words were changed, apart from blanks and CR LF at their ends.
- Odd file names and command lines, `..` through a link, slow pipes for both files, closed streams,
  a limit on the output's size, a pipe that doesn't block, and a reader that waits 70 s.
- Authors' slips, such as a missing length or `ask`, and a button named in two replies.
- A quiz of 89 MB with long words that aren't ASCII, a class of 40, 100,000 presses in reverse order,
  and 200,000 presses that share five times. Presses that tie kept their written order.

### For the owner to decide
Each of these was seen, and breaks no rule, but could hurt a user.
1. **"Try again" can come long before the lamp, and a pupil who obeys it can overhear the answer.**
   Take `ask 4 q`, `pause 5`, `reply B 10 Yes, it is fifty-six.`, `reply ACD 1 No.`,
   `hint ACD 2 Try again.`, and a second pause with its replies. Track A has 7 s of padding between
   "Try again" and lamp 2. A pupil with `press B at 13` hears the last 6 s of B's reply. The tape
   would be no longer with the padding before the hint. Should a track's last hint end at the pause?
2. **A button that's named in two replies gets both, with no warning.** With `reply B 1 Yes!` and
   then `reply ABCD 2 No.`, a pupil who presses B hears "Yes!" and then "No." An author could mean
   the second as "all the others". Should a second `reply` for one button and pause be refused?
3. **If a length is left out, a number that starts the words is taken for it.** `reply B 56 is
   right!` is accepted as 56 s of "is right!", and the other tracks are padded to match. That's easy
   to write in a maths quiz. Should a length that's far too long for its words get a warning?
4. **A question whose `ask` is lost becomes a second try.** Comment out just the second `ask` of a
   quiz, and its pause and replies join the first question, with no warning. Should a second try
   need a hint or a `say` before it?

### Small things
- README.md's "under a second for 100,000 questions" holds for short words and a few pupils. With 40
  pupils, `play` took 8 s to print 820 MB, and `cues` took 1.3 s on the quiz of 89 MB.
- Half a centimetre is rounded either way. 0:40 of tape is 1.905 m, and prints as 1.91. 30:00 is
  85.725 m, and prints as 85.72.
- With `switch 0`, `press B at 1` and `press A at 1` split a question's line in two, each "without"
  the other's part, though the pupil missed nothing.
