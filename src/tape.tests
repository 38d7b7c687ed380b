import ./millis { max_millis }
import ./samples { ask, hint, pause, reply, say }

const perfect = Tolerance { switch_time: 0, fastest: 100 }

test "short replies are padded up to the next question" {
  steps: List<Step> = [ask(10), pause(20), reply("A", 5), reply("BCD", 9), ask(1), pause(1)]
  tape = lay_out(Script(steps + [reply("ABCD", 1)], perfect))
  expect tape.start(2, :a) == 30 and tape.start(3, :d) == 30
  expect tape.starts[4] == [39; 4]
  expect tape.length == 42
}

test "a shared passage starts as soon as each track is free" {
  replies: List<Step> = [ask(10), pause(20), reply("A", 50), reply("BCD", 5)]
  tape = lay_out(Script(replies + [say(10), hint("BCD", 40)], perfect))
  expect tape.starts[4] == [80, 35, 35, 35]
  expect tape.length == 90  // It would be 130 if the copies of the shared passage lined up.
}

test "a pause allows for a fast motor and for switching" {
  tape = lay_out(Script([ask(1000), pause(4000), reply("ABCD", 1000)]))
  expect tape.starts[2] == [1000 + 4200 + 105; 4]
}

test "a tape may reach the largest position, but not pass it" {
  opening: List<Step> = [ask(max_millis - 2), pause(1)]
  expect lay_out(Script(opening + [reply("ABCD", 1)], perfect)).length == max_millis
  expect lay_out(Script(opening + [reply("ABCD", 2)], perfect)) fails TooLong { .. }
}

test "a leader comes first on every track, and isn't stretched for a fast motor" {
  steps: List<Step> = [say(5), ask(10), pause(20), reply("ABCD", 1)]
  tape = lay_out(Script(steps, Tolerance { switch_time: 0, fastest: 200 }, leader: 7))
  expect tape.starts == [[7; 4], [12; 4], [22; 4], [62; 4]]
  expect tape.length == 63
}

test "a leader counts toward the largest position" {
  steps: List<Step> = [ask(1), pause(1), reply("ABCD", 1)]
  expect lay_out(Script(steps, perfect, leader: max_millis - 3)).length == max_millis
  leader = each(max_millis - 2, max_millis)
  expect lay_out(Script(steps, perfect, leader)) fails TooLong { .. }
}
