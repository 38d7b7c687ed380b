# Notes

## Open questions
None.

## Rules that must always hold
1. Whichever button I press during an answer pause, even at its last moment, I hear the whole reply
   that was written for that button, and nothing from another track.
2. All four tracks reach each question at exactly the same position.
3. Nobody speaks, on any track, during an answer pause.
4. I get all the thinking time that the author wrote, even on a toy that runs fast.
5. Every passage is on each track that it was written for, whole and in the written order.
6. No passage or pause falls on a leader, on any track of any tape.
7. No tape that keeps these rules is shorter.
8. No cassette is longer than `cassette` says, leader included, and no split that fits uses fewer.
9. Every question is on exactly one cassette, in order, with all its pauses, replies and hints, and
   `keep` is always obeyed.
10. Every rule for a tape holds for each cassette.
11. No setting that I wrote is silently replaced by another.
12. A question that's blamed fits on no cassette, and the length that it's said to need is the least
    that would hold it.
13. A transcript never splits a passage that was heard without a break on one track.

The studio records from the cue sheet, so the sheet has to keep these rules too, and to number the
lamps as a pupil's script does.

## Other rules
- Questions are never reordered, and a passage is never split or dropped to save tape.
- Buttons latch. The last one pressed counts, and pressing the one that is down does nothing. A
  pupil who presses nothing hears the reply for the button that is down.
- A pause is silent on all four tracks, and only then is the lamp lit. So a second try is a pause
  for everybody.
- A motor above `fastest` gets no warning, though it shortens the thinking time and can clip a reply.
- Presses at the same time happen in the order that they were written in.
- A press outside a pause still changes the track, and may skip or repeat a shared passage. A press
  after the motor has stopped is listed, and does nothing.
- A doubled `keep` is refused at the first one.
- A leader that fills the cassette by itself is blamed on the first question.
- The length that a question is said to need holds that question. A later one may need more.
- A question that's too long when cut off alone is still accepted if it fits beside others on the
  first cassette, which has no opening, or on the last, which has no closing.
- `cassette 2 starts` is timed and ordered as `motor stops` would be: at the first millisecond at
  which the tape has reached it, and before a press or a sound at that time and position.
  That's at the start of its leader.
- In `play`, a leader passes in silence at the pupil's speed, and gets no line. A press during it
  changes the track as usual.
- A transcript has a line for each unbroken part of a passage that was heard, which says how much
  of the passage that part lacks, in seconds of tape.
- A transcript lists a sound at the first millisecond at which the tape has reached it and the
  track has switched.
- Padding goes at the end of a track's passages, just before the next question or pause.
- A leader is each track's first row on the cue sheet, and isn't padding. The map leaves it out, and
  a leader alone makes no `Introduction`.
- The map draws each question in 72 columns, so whatever is shorter than a column may not appear.
- Times are whole milliseconds. A fourth decimal, or a length of zero, is refused.
- A time or a tape of more than a billion seconds (31 years) is refused, and so is a speed that
  isn't a whole percentage from 1 to 1000. These limits only keep the arithmetic in range.
- The limit of 31 years covers each tape, leader included, and in `play` their total. With
  `cassette`, a question, or a run joined by `keep`, that passes 31 years by itself is refused as
  such a tape. One that only passes it with the leader is refused for not fitting its cassette.
- A second setting is refused as a repeat even if it's also below the top, or has a bad value.
- Files are UTF-8, and one that isn't counts as a failed read. Lines end with LF or CR LF, and any
  other line break, such as a lone CR, is refused even in a comment.
- Outside comments, a control character other than a tab is refused, and so is a mark that changes
  the direction of text.
