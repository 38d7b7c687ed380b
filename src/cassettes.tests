import ./millis { max_millis }
import ./plain_split
import ./plain_tape
import ./quiz_file
import ./samples { Course, perfect, question, questions }

// Returns the cassette that has these steps of the quiz, as a quiz of its own.
fn plain_script(quiz: Quiz, from: Int, to: Int) -> Script {
  var steps = copy quiz.script.steps[from..to]
  if quiz.opening is some(step) and from != 0 { steps.insert(0, step) }
  if quiz.closing is some(step) and to != quiz.script.steps.size { steps.push(step) }
  Script(steps, quiz.script.tolerance, quiz.script.leader) catch _ {
    panic("steps {from} to {to} aren't a quiz")
  }
}

fn plain_length(quiz: Quiz, from: Int, to: Int) -> Int {
  plain_tape.record(plain_script(quiz, from, to))[0].size
}

test "agrees with recording every split plainly" (course: Course) {
  quiz = course.quiz()
  steps = quiz.script.steps
  asks = List.filled_by(steps.size, at => Int(at)).filter(at => steps[at].kind is :ask)
  places = [0] + asks[1..].filter(at => not steps[at].is_kept) + [steps.size]
  length = plain_length(quiz, _, _)
  expected = plain_split.choose(places, course.capacity, length)

  cassettes = record(quiz) catch DoesNotFit(e) {
    expect expected is none
    blame = plain_split.blame(places, course.capacity, length)
    (run, needs) = blame else panic("every run fits")
    blamed = asks.filter(at => places[run] <= at < places[run + 1])
    expect (e.line, e.questions) == (steps[blamed[0]].line, blamed.size)
    expect e.needs == needs and e.capacity == course.capacity
    return
  }

  step_cuts = expected else panic("no split fits")
  expect cassettes.size == step_cuts.size - 1
  for at, cassette in cassettes {
    expect cassette.tape.script == plain_script(quiz, step_cuts[at], step_cuts[at + 1])
    expect cassette.tape.length == plain_length(quiz, step_cuts[at], step_cuts[at + 1])
    expect cassette.questions_before == asks.count(ask => ask < step_cuts[at])
    expect cassette.lamps_before == steps[..step_cuts[at]].count(step => step.kind is :pause)
  }
}

test "without a cassette's length, the other lines change nothing" (course: Course) {
  quiz = Quiz { ..course.quiz(), capacity: none }
  expect record(quiz) == [Cassette { tape: lay_out(quiz.script) }]
}

test "the introduction is never cut off from the first question" {
  expect record(
    quiz_file.parse("{perfect}cassette 14\nsay 5 Karibu!\n{question(1)}")
  ) fails DoesNotFit { line: 5, questions: 1, needs: 15_000, capacity: 14_000 }
}

test "each cassette's leader counts toward its length" {
  quiz = "{perfect}cassette 23\n{questions(1, 4)}"
  expect record(quiz_file.parse("leader 3\n{quiz}")).map(cassette => cassette.tape.length)
    == [23_000; 2]
  expect record(quiz_file.parse("leader 3.001\n{quiz}")).map(cassette => cassette.tape.length)
    == [13_001; 4]
}

test "a leader that leaves no room is blamed on the first question" {
  seconds = each(14, 23, 24, 1_000_000_000)
  quiz = quiz_file.parse("{perfect}cassette 23\nleader {seconds}\n{questions(1, 2)}")
  _ = record(quiz) catch DoesNotFit(e) {
    expect e == DoesNotFit { line: 5, questions: 1, needs: (seconds + 10) * 1000, capacity: 23_000 }
    return
  }

  panic("the quiz was accepted")
}

test "each cassette may be as long as the longest tape" {
  longest = question(1, ask: 999_999_998, pause: 1, reply: 1)
  cassettes = record(quiz_file.parse("{perfect}cassette 1000000000\n{longest.repeat(3)}"))
  expect cassettes.map(cassette => cassette.tape.length) == [max_millis; 3]
}
