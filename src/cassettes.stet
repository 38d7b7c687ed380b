// Records a quiz on its cassettes, and lays each one out as a quiz of its own.
import ./cutting { DoesNotFit, choose_cuts }
import ./layout { Layout }
import ./quiz { Quiz }
import ./script { Script, Step }
import ./tape { Tape, lay_out }

// Questions and lamps are numbered through the whole quiz, so a cassette has to know how many came
// before it.
pub data Cassette {
  tape: Tape,
  label: Label? = none,  // none if the quiz has no `cassette`
  questions_before: Int = 0,
  lamps_before: Int = 0,
}

// Which cassette this is, counted from 1, and how many the quiz has.
pub data Label { number: Int, total: Int }

pub fn Cassette.questions(self) -> Int { @tape.script.steps.count(step => step.kind is :ask) }

pub fn record(take quiz: Quiz) -> List<Cassette> {
  // No cassette is too long, and no split that fits has fewer.
  claim if succeeds and (old quiz).capacity is some(limit) {
    (every cassette in result { cassette.tape.length <= limit }) and every rival: List<Int> {
      if (old quiz).fits(rival, limit) { result.size <= rival.size - 1 }
    }
  }

  // Every tape is made from the quiz's settings, and from just its own steps in a split that the
  // quiz allows.
  claim if succeeds {
    any split: List<Int> {
      (old quiz).allows(split)
        and result.size == split.size - 1
        and every at, cassette in result { cassette.holds(old quiz, split[at], split[at + 1]) }
    }
  }

  // Each is laid out as tightly as a quiz of its own, and its lamps run on from the one before.
  claim if succeeds {
    every at, cassette in result {
      cassette.lamps_before == lamps_on(result[..at]) and cassette.is_shortest()
    }
  }

  claim if fails DoesNotFit {
    (old quiz).capacity is some(limit)
      and every rival: List<Int> { not (old quiz).fits(rival, limit) }
  }

  claim if fails DoesNotFit(blame) { blame.is_fair(old quiz) }

  // Without `cassette`, the split is the whole script, which needn't be copied or checked again.
  prove if quiz.capacity is none { quiz.allows([0, quiz.script.steps.size]) }
  capacity = quiz.capacity else return [Cassette { tape: lay_out(take quiz.script) }]
  step_cuts = choose_cuts(quiz, capacity)
  count = step_cuts.size - 1
  var cassettes = List<Cassette>(), questions_before = 0, lamps_before = 0
  for index in 0..count {
    invariant cassettes.size == index and lamps_before == lamps_on(cassettes)
    invariant every at, cassette in cassettes {
      cassette.holds(quiz, step_cuts[at], step_cuts[at + 1]) and cassette.tape.length <= capacity
    }

    tape = lay_out(excerpt(quiz, step_cuts[index], step_cuts[index + 1]))
    label = Label { number: index + 1, total: count }
    cassette = Cassette { tape, label, questions_before, lamps_before }
    questions_before += cassette.questions()
    lamps_before += cassette.tape.script.steps.count(step => step.kind is :pause)
    cassettes.push(cassette)
  }

  cassettes
}

spec fn Cassette.holds(self, quiz: Quiz, from: Int, to: Int) -> Bool {
  @tape.script.steps == quiz.steps_between(from, to)
    and @tape.script.tolerance == quiz.script.tolerance
    and @tape.script.leader == quiz.script.leader
}

spec fn Cassette.is_shortest(self) -> Bool {
  every rival: Layout {
    if rival.keeps_the_rules(@tape.script) { @tape.length <= rival.length }
  }
}

pub spec fn lamps_on(cassettes: [Cassette]) -> Int { cassettes.sum(each => each.tape.lamps()) }

fn excerpt(quiz: Quiz, from: Int, to: Int) -> Script {
  claim result.steps == quiz.steps_between(from, to) and result.tolerance == quiz.script.tolerance
  claim result.leader == quiz.script.leader

  var steps = List<Step>()
  if from > 0 and quiz.opening is some(opening) { steps.push(opening) }
  steps.extend(quiz.script.steps[from..to])
  if to < quiz.script.steps.size and quiz.closing is some(closing) { steps.push(closing) }
  Script(steps, quiz.script.tolerance, quiz.script.leader) catch _ {
    panic("whole questions make a script")
  }
}
