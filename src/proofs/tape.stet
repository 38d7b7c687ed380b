// How long a tape is, and how lengths add up when steps are joined. Nothing here runs.
part of tape

// Returns the length of the tape that has just these steps, and no leader.
pub spec fn playing_time(steps: [Step], tolerance: Tolerance) -> Int {
  ends_after(steps, tolerance).furthest()
}

// How far each of tracks A to D has been filled.
spec data Ends { a: Int, b: Int, c: Int, d: Int }

spec fn Ends.furthest(self) -> Int { max(max(@a, @b), max(@c, @d)) }

spec fn Ends.shifted(self, offset: Int) -> Ends {
  Ends { a: @a + offset, b: @b + offset, c: @c + offset, d: @d + offset }
}

spec fn ends_after(steps: [Step], tolerance: Tolerance) -> Ends {
  step = steps.last() else return Ends { a: 0, b: 0, c: 0, d: 0 }
  before = ends_after(steps[..steps.size - 1], tolerance)
  length = length_on_tape(step, tolerance)
  match step.kind {
    :ask | :pause => Ends { a: length, b: length, c: length, d: length }.shifted(before.furthest())
    :say => before.shifted(length)
    :reply(buttons) | :hint(buttons) => Ends {
      a: before.a + if buttons[0] { length } else { 0 },
      b: before.b + if buttons[1] { length } else { 0 },
      c: before.c + if buttons[2] { length } else { 0 },
      d: before.d + if buttons[3] { length } else { 0 },
    }
  }
}

spec fn is_free_after(free: Positions, leader: Int, steps: [Step], tolerance: Tolerance) -> Bool {
  ends_after(steps, tolerance).shifted(leader)
    == Ends { a: free[0], b: free[1], c: free[2], d: free[3] }
}

// The tracks line up at a question, so what comes before it only shifts the rest.
pub proof fn adds_up_at_a_question(before: [Step], rest: [Step], tolerance: Tolerance) {
  require rest.size > 0 and rest[0].kind is :ask

  claim playing_time(before + rest, tolerance)
    == playing_time(before, tolerance) + playing_time(rest, tolerance)

  is_shifted(before, rest, tolerance)
}

proof fn is_shifted(before: [Step], rest: [Step], tolerance: Tolerance) {
  require rest.size > 0 and rest[0].kind is :ask

  claim ends_after(before + rest, tolerance)
    == ends_after(rest, tolerance).shifted(playing_time(before, tolerance))

  if rest.size > 1 { is_shifted(before, rest[..rest.size - 1], tolerance) }
}

pub proof fn a_shared_passage_adds_its_length(steps: [Step], passage: Step, tolerance: Tolerance) {
  require passage.kind is :say

  claim playing_time(steps + [passage], tolerance)
    == playing_time(steps, tolerance) + passage.length
}
