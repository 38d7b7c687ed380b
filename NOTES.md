# Notes

## Open questions
- **May a late press cost a pupil a whole shared passage?** Its copies needn't line up, which saves
  tape. So a change of track outside a pause can skip it or repeat it, and the transcript doesn't
  point out a skip. Lining the copies up would prevent both, and take more tape.
- **What should a pupil who presses nothing hear?** The button that is down is the toy's only
  memory, so doing nothing is the same as pressing it again, and can earn a "Well done". A quiz
  that minds can keep one button for "I don't know", and ask for it before each question.
- **May one branch have an answer pause of its own?** We took "no spoken passage overlaps an answer
  pause" to cover all four tracks, since a press can land on any of them. So a second try after a
  hint is a pause for everybody, and its replies depend only on the button that is down then.
- **What is the lamp for?** We light it during answer pauses. A real toy could drive it from an
  inaudible tone, recorded wherever the cue sheet has a pause.
- **How good is the mechanism?** We guessed that a change of track mutes the speaker for 0.1 s, and
  that a motor runs at most 5% fast. A quiz can set both. A faster motor shortens the thinking time
  and can clip a reply, and `play` accepts one without a warning.
- **How much does a cassette hold?** The cue sheet gives the tape's length, but nothing warns that
  it won't fit.

## Rules that must always hold
1. Whichever button I press during an answer pause, even at its last moment, I hear the whole reply
   that was written for that button, and nothing from another track.
2. All four tracks reach each question at exactly the same position.
3. Nobody speaks, on any track, during an answer pause.
4. I get all the thinking time that the author wrote, even on a toy that runs fast.
5. Every passage is on each track that it was written for, whole and in the written order.
6. No tape that keeps these rules is shorter.

The studio records from the cue sheet, so the sheet has to keep these rules too, and to number the
lamps as a pupil's script does.

## Other rules
- Questions are never reordered, and a passage is never split or dropped to save tape.
- Buttons latch. The last one pressed counts, and pressing the one that is down does nothing.
- Presses at the same time happen in the order that they were written in.
- A press outside a pause still changes the track. A press after the motor has stopped is listed,
  and does nothing.
- A transcript has a line for each unbroken part of a passage that was heard, which says how much
  of the passage that part lacks, in seconds of tape. A passage that was missed altogether has none.
- A transcript lists a sound at the first millisecond at which the tape has reached it and the
  track has switched.
- Padding goes at the end of a track's passages, just before the next question or pause.
- The map draws each question in 72 columns, so a pause or a passage that is shorter than a column
  may not appear. The cue sheet has them all.
- Times are whole milliseconds. A fourth decimal, or a length of zero, is refused.
- A time or a tape of more than a billion seconds (31 years) is refused, and so is a speed that
  isn't a whole percentage from 1 to 1000. These limits only keep the arithmetic in range.
- If a quiz gives a setting twice, the later one counts.
- Files are UTF-8, and one that isn't counts as a failed read. Lines end with LF or CR LF, and any
  other line break, such as a lone CR, is refused even in a comment.
- Outside comments, a control character other than a tab is refused, and so is a mark that changes
  the direction of text.
