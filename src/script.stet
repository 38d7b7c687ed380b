// What goes on one tape: a list of passages and pauses, with no positions yet. That may be a whole
// quiz, one of its cassettes, or several cassettes that have been joined for `play`.
import ./mechanism { Tolerance, Track }
import ./millis { Millis }

// Says, for each of A to D, whether a passage was written for that button.
pub type Buttons = [Bool; 4]

pub type Kind = say | ask | pause | reply(Buttons) | hint(Buttons)

pub data Step {
  kind: Kind,
  length: Millis,
  words: Text = "",
  line: Int = 0,
  is_kept: Bool = false,  // a question that stays on the same cassette as the one before it
} where length > 0

// Only a reply or a hint is ever left off a track. Claims use this in place of `is_on`, so that a
// slip there can't change them too.
pub spec fn Step.is_written_for(self, track: Track) -> Bool {
  if @kind is :reply(buttons) | :hint(buttons) { buttons[Int(track)] } else { true }
}

pub spec fn Step.is_spoken_on(self, track: Track) -> Bool {
  @kind is not :pause and @is_written_for(track)
}

pub fn Step.is_on(self, track: Track) -> Bool {
  claim result == @is_written_for(track)

  match @kind {
    :say | :ask | :pause => true
    :reply(buttons) | :hint(buttons) => buttons[Int(track)]
  }
}

pub fn Step.is_response(self) -> Bool { @kind is :reply(_) | :hint(_) }

table keyword(kind: Kind) -> Str {
  :say      => "say"
  :ask      => "ask"
  :pause    => "pause"
  :reply(_) => "reply"
  :hint(_)  => "hint"
}

pub fn Step.caption(self) -> Text { "{keyword(@kind).pad_end(5)} {@words}" }

// Step `next` is the first on `track` after step `at`.
pub spec fn is_next_on(steps: [Step], track: Track, at: Int, next: Int) -> Bool {
  0 <= at < next < steps.size
    and steps[next].is_written_for(track)
    and every between in at + 1..next { not steps[between].is_written_for(track) }
}

pub spec fn is_answered(steps: [Step], pause: Int, track: Track) -> Bool {
  any next in 0..steps.size {
    is_next_on(steps, track, pause, next) and steps[next].kind is :reply(_) | :hint(_)
  }
}

spec fn are_all_answered(steps: [Step]) -> Bool {
  every at, step in steps {
    every track: Track {
      if step.kind is :pause { is_answered(steps, at, track) }
    }
  }
}

// There's a question, and each has a pause, which comes before its replies and hints.
spec fn is_conversation(steps: [Step]) -> Bool {
  has_question_before(steps, steps.size)
    and not is_open(steps, steps.size)
    and every at in 0..steps.size { is_in_turn(steps, at) }
}

spec fn is_in_turn(steps: [Step], at: Int) -> Bool {
  match steps[at].kind {
    :say => true
    :ask => not is_open(steps, at)
    :pause => has_question_before(steps, at)
    :reply(_) | :hint(_) => has_question_before(steps, at) and not is_open(steps, at)
  }
}

pub spec fn has_question_before(steps: [Step], at: Int) -> Bool {
  any question in 0..at { steps[question].kind is :ask }
}

// Before step `at`, a question has been asked that hasn't had its pause.
spec fn is_open(steps: [Step], at: Int) -> Bool {
  any question in 0..at {
    steps[question].kind is :ask
      and every since in question + 1..at { steps[since].kind is not :pause }
  }
}

// The lamps are numbered from 1, so a pause at step `at` has the lamp after this one.
pub spec fn pauses_before(steps: [Step], at: Int) -> Int {
  steps[..at].count(step => step.kind is :pause)
}

pub type Script {
  pub readonly steps: List<Step>,
  pub readonly tolerance: Tolerance,
  pub readonly leader: Millis,  // the clear plastic that starts a tape, and can't be recorded on
}
  // After a pause, the next thing on each track is a reply or a hint that was written for it.
  claim are_all_answered(@steps)
  claim @steps.size > 0

pub type Flaw =
  | no_questions
  | pause_before_question
  | question_without_pause
  | response_before_pause
  | unanswered(Track)

pub data Flawed { flaw: Flaw, line: Int? }

pub fn Script.new(
  take steps: List<Step>,
  tolerance: Tolerance = Tolerance {},
  leader: Millis = 0,
) -> Script {
  claim succeeds == (is_conversation(old steps) and are_all_answered(old steps))
  claim if succeeds {
    result.steps == old steps and result.tolerance == tolerance and result.leader == leader
  }

  check_order(steps)
  check_answers(steps)
  Script { steps, tolerance, leader }
}

// Only the steps of `next` are added. A script's leader is the one at its very start, so
// `Tape.append` keeps the leader of `next` another way, as blank tape before those steps.
pub fn Script.append(edit self, take next: Script) { @steps.append(take next.steps) }

fn check_order(steps: [Step]) {
  claim succeeds == is_conversation(steps)

  var has_question = false
  var open_question: Int? = none  // the line of a question that hasn't had its pause yet
  for at, step in steps {
    invariant has_question == has_question_before(steps, at)
    invariant (open_question is not none) == is_open(steps, at)

    match step.kind {
      :say => {}
      :ask => {
        if open_question is not none { break }
        has_question = true
        open_question = step.line
      }
      :pause => {
        if not has_question {
          fail Flawed { flaw: :pause_before_question, line: step.line }
        }

        open_question = none
      }
      :reply(_) | :hint(_) => if not has_question or open_question is not none {
        fail Flawed { flaw: :response_before_pause, line: step.line }
      }
    }
  }

  if open_question is some(line) { fail Flawed { flaw: :question_without_pause, line } }
  if not has_question { fail Flawed { flaw: :no_questions, line: none } }
}

fn check_answers(steps: [Step]) {
  claim succeeds == are_all_answered(steps)

  for at, step in steps {
    if step.kind is not :pause { continue }
    for track in Track.all {
      if not has_answer(steps, at, track) {
        fail Flawed { flaw: :unanswered(track), line: step.line }
      }
    }
  }
}

// The search stops at the next pause at the latest, so checking a whole script takes linear time.
fn has_answer(steps: [Step], pause: Size, track: Track) -> Bool {
  claim result == is_answered(steps, pause, track)

  for next in pause + 1..steps.size {
    if steps[next].is_on(track) { return steps[next].is_response() }
  }

  false
}
