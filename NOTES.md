# Notes

## Rules that must always hold
These hold for every tape, and so for each cassette. The studio records from the cue sheet, so the
sheet has to keep them too, and to number the lamps as a pupil's script does.

1. Whichever button I press during an answer pause, even at its last moment, I hear the whole reply
   that was written for that button, and nothing from another track.
2. All four tracks reach each question at exactly the same position.
3. Nobody speaks, on any track, during an answer pause.
4. I get all the thinking time that the author wrote, even on a toy that runs fast.
5. Every passage is on each track that it was written for, whole and in the written order.
6. No passage or pause falls on a leader, on any track.
7. No tape that keeps these rules is shorter.

These hold for a quiz as a whole.

8. No cassette is longer than `cassette` says, leader included, and no split that fits uses fewer.
9. Every question is on exactly one cassette, in order, with all its pauses, replies and hints, and
   `keep` is always obeyed.
10. A question that's blamed fits on no cassette, and the length that it's said to need is the least
    that would hold it. That's so even if a later question needs more. If the leader alone fills a
    cassette, the first question is blamed.
11. No setting that I wrote is silently replaced by another.
12. A transcript never splits a passage that was heard without a break on one track.

## Other rules
README.md has most of the rules that a user would notice. These are the rest.

**Files**
- Files are UTF-8, and one that isn't counts as a failed read. Lines end with LF or CR LF, and any
  other line break, such as a lone CR, is refused even in a comment.
- Outside comments, a control character other than a tab is refused, and so is a mark that changes
  the direction of text.
- Times are whole milliseconds, so a fourth decimal is refused. So is a length of zero, or a speed
  that isn't a whole percentage from 1 to 1000.
- A billion seconds (31 years) is the limit for a time, for each tape with its leader, and in `play`
  for all the cassettes together. It's only there to keep the arithmetic in range. With `cassette`,
  a question, or a run joined by `keep`, that passes it by itself is refused as too long a tape. One
  that only passes it with the leader is refused for not fitting its cassette.
- A second setting is refused as a repeat even if it's also below the top, or has a bad value.
- A doubled `keep` is refused at the first one.

**What's printed**
- A leader is each track's first row on the cue sheet, and isn't padding. The map leaves it out, and
  makes no `Introduction` of it. In `play` it passes in silence at the pupil's speed, with no line.
- Padding goes at the end of a track's passages, just before the next question or pause.
- The map draws each question in 72 columns, so whatever is shorter than a column may not appear.
- A transcript lists a sound at the first millisecond at which the tape has reached it and the
  track has switched. Its line says how much of the passage that part lacks, in seconds of tape.
- `cassette 2 starts` is timed and ordered as `motor stops` would be: at the first millisecond at
  which the tape has reached the start of its leader, and before a press or a sound at that time and
  position.

**The toy**
- Buttons latch. The last one pressed counts, and pressing the one that is down does nothing. A
  pupil who presses nothing hears the reply for the button that is down.
- Presses at the same time happen in the order that they were written in. A press after the motor
  has stopped is listed, and does nothing.
- A pause is silent on all four tracks, and only then is the lamp lit. So a second try is a pause
  for everybody.
- A motor above `fastest` gets no warning, though it shortens the thinking time and can clip a
  reply.
