import ./samples { ask, hint, pause, reply, say }

// Numbers the steps as lines from 1, and returns what is wrong with them.
fn flaw_in(take steps: List<Step>) -> (Flaw, Int?)? {
  for at in 0..steps.size { steps[at].line = at + 1 }
  _ = Script(steps) catch e { return (e.flaw, e.line) }
  none
}

test "a question may have a hint button and a second try" {
  first_try: List<Step> = [say(1), ask(1), say(1), pause(1), reply("ABC", 1), hint("CD", 1)]
  expect flaw_in(first_try + [pause(1), reply("ABCD", 1), say(1)]) is none
}

test "every button needs a response to every pause" {
  expect flaw_in([ask(1), pause(1)]) == (:unanswered(:a), 2)
  expect flaw_in([ask(1), pause(1), reply("ABD", 1)]) == (:unanswered(:c), 2)
  expect flaw_in([ask(1), pause(1), pause(1), reply("ABCD", 1)]) == (:unanswered(:a), 2)
  expect flaw_in([ask(1), pause(1), reply("ABCD", 1), pause(1), hint("ABC", 1)])
    == (:unanswered(:d), 4)
}

test "a response doesn't count if a shared passage comes first" {
  expect flaw_in([ask(1), pause(1), reply("ABC", 1), say(1), reply("D", 1)]) == (:unanswered(:d), 2)
}

test "questions, pauses and responses come in that order" {
  expect flaw_in([]) == (:no_questions, none)
  expect flaw_in([say(1)]) == (:no_questions, none)
  expect flaw_in([pause(1), reply("ABCD", 1)]) == (:pause_before_question, 1)
  expect flaw_in([say(1), ask(1)]) == (:question_without_pause, 2)
  expect flaw_in([ask(1), ask(1), pause(1), reply("ABCD", 1)]) == (:question_without_pause, 1)
  expect flaw_in([reply("A", 1)]) == (:response_before_pause, 1)
  expect flaw_in([ask(1), hint("A", 1), pause(1), reply("ABCD", 1)]) == (:response_before_pause, 2)
}
