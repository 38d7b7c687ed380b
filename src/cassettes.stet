// Cuts a quiz into cassettes, and lays each one out as a quiz of its own.
import ./layout { Layout }
import ./millis { Millis }
import ./quiz { Quiz, may_cut_before }
import ./script { Script, Step, has_question_before, pauses_before }
import ./split { Overlong, Runs }
import ./tape { Tape, lay_out, length_of, playing_time }

part proofs/cassettes

// Questions and lamps are numbered through the whole quiz, so a cassette has to know how many came
// before it.
pub data Cassette {
  tape: Tape,
  heading: Text? = none,
  questions_before: Int = 0,
  lamps_before: Int = 0,
}

// No split fits. The run of questions that starts on this line is the first that fits on no
// cassette, alone or with its neighbours.
pub data DoesNotFit { line: Int, questions: Int, needs: Int, capacity: Millis }

// The question fits on no cassette, and the length that it's said to need is the least that would
// hold it. Every question before it does fit on one.
spec fn DoesNotFit.is_fair(self, quiz: Quiz) -> Bool {
  steps = quiz.script.steps
  quiz.capacity == @capacity and @needs > @capacity and any at, step in steps {
    step.kind is :ask
      and step.line == @line
      and quiz.has_room_for(at, @needs)
      and not quiz.has_room_for(at, @needs - 1)
      and every earlier in 0..at {
        if steps[earlier].kind is :ask { quiz.has_room_for(earlier, @capacity) }
      }
  }
}

pub fn record(take quiz: Quiz) -> List<Cassette> {
  // No cassette is too long, and no split that fits has fewer.
  claim if succeeds and (old quiz).capacity is some(limit) {
    (every cassette in result { cassette.tape.length <= limit }) and every rival: List<Int> {
      if (old quiz).fits(rival, limit) { result.size <= rival.size - 1 }
    }
  }

  // The cassettes have just the steps of one of those splits.
  claim if succeeds and (old quiz).capacity is some(limit) {
    any split: List<Int> {
      (old quiz).fits(split, limit)
        and result.size == split.size - 1
        and every at, cassette in result { cassette.holds(old quiz, split[at], split[at + 1]) }
    }
  }

  // Each is laid out as tightly as a quiz of its own, and its lamps run on from the one before.
  claim if succeeds {
    every at, cassette in result {
      cassette.lamps_before == lamps_on(result[..at]) and cassette.is_shortest()
    }
  }

  // Every tape has the quiz's leader, even without `cassette`.
  claim if succeeds {
    every cassette in result { cassette.tape.script.leader == (old quiz).script.leader }
  }

  claim if fails DoesNotFit {
    (old quiz).capacity is some(limit)
      and every rival: List<Int> { not (old quiz).fits(rival, limit) }
  }

  claim if fails DoesNotFit(blame) { blame.is_fair(old quiz) }

  capacity = quiz.capacity else return [Cassette { tape: lay_out(take quiz.script) }]
  cuts = choose_cuts(quiz, capacity)
  count = cuts.size - 1
  var cassettes = List<Cassette>(), questions_before = 0, lamps_before = 0
  for index in 0..count {
    invariant cassettes.size == index and lamps_before == lamps_on(cassettes)
    invariant every at, cassette in cassettes {
      cassette.holds(quiz, cuts[at], cuts[at + 1]) and cassette.tape.length <= capacity
    }

    script = excerpt(quiz, cuts[index], cuts[index + 1])
    questions = count_questions(script.steps)
    lamps = script.steps.count(step => step.kind is :pause)
    heading = "Cassette {index + 1} of {count}, {name_questions(questions_before, questions)}"
    cassettes.push(Cassette { tape: lay_out(script), heading, questions_before, lamps_before })
    questions_before += questions
    lamps_before += lamps
  }

  cassettes
}

spec fn Cassette.holds(self, quiz: Quiz, from: Int, to: Int) -> Bool {
  @tape.script.steps == quiz.steps_between(from, to)
    and @tape.script.tolerance == quiz.script.tolerance
    and @tape.script.leader == quiz.script.leader
}

spec fn Cassette.is_shortest(self) -> Bool {
  every rival: Layout {
    if rival.keeps_the_rules(@tape.script) { @tape.length <= rival.length }
  }
}

spec fn steps_on(cassettes: [Cassette]) -> Int { cassettes.sum(each => each.tape.starts.size) }
spec fn time_on(cassettes: [Cassette]) -> Int { cassettes.sum(each => each.tape.length) }
spec fn lamps_on(cassettes: [Cassette]) -> Int { cassettes.sum(each => each.tape.lamps()) }

// The cassettes as the toy plays them, end to end. `swaps` says where each but the first starts.
pub data Playback { tape: Tape, swaps: List<Millis> = [] }

// Each cassette follows straight on from those before it, and there's nothing else.
spec fn Playback.joins(self, cassettes: [Cassette]) -> Bool {
  @tape.starts.size == steps_on(cassettes)
    and @tape.length == time_on(cassettes)
    and @tape.lamps() == lamps_on(cassettes)
    and @swaps.size == cassettes.size - 1
    and (every at, swap in @swaps { swap == time_on(cassettes[..at + 1]) })
    and every at, cassette in cassettes {
      before = cassettes[..at]
      @tape.has_copy(cassette.tape, steps_on(before), time_on(before), lamps_on(before))
    }
}

spec fn Playback.has_blank_leaders(self, cassettes: [Cassette]) -> Bool {
  every at, cassette in cassettes {
    @tape.is_blank(time_on(cassettes[..at]), cassette.tape.script.leader)
  }
}

// Returns none if the cassettes add up to more than the largest position.
pub fn end_to_end(take cassettes: List<Cassette>) -> Playback? {
  claim if result is some(joined) { joined.joins(old cassettes) }
  claim if result is some(joined) { joined.has_blank_leaders(old cassettes) }

  var playback = Playback { tape: cassettes.remove(0).tape }
  for at, cassette in take cassettes {
    invariant playback.joins((old cassettes)[..at + 1])
    invariant playback.has_blank_leaders((old cassettes)[..at + 1])

    playback.swaps.push(playback.tape.length)
    if not playback.tape.append(take cassette.tape) { return none }
  }

  playback
}

fn count_questions(steps: [Step]) -> Int { steps.count(step => step.kind is :ask) }

fn name_questions(before: Int, count: Int) -> Text {
  if count == 1 { "question {before + 1}" } else { "questions {before + 1} to {before + count}" }
}

// Returns the step at which each cassette starts, and then the end of the script.
fn choose_cuts(quiz: Quiz, capacity: Millis) -> List<Int> {
  proved require quiz.capacity == capacity
  claim if succeeds { quiz.fits(result, capacity) }
  claim if fails DoesNotFit(blame) { blame.is_fair(quiz) }
  claim every rival: List<Int> {
    if quiz.fits(rival, capacity) {
      if succeeds { result.size <= rival.size } else { never fails DoesNotFit }
    }
  }

  steps = quiz.script.steps
  places = places_to_cut(steps)
  runs = measure(quiz, places)
  prove every rival: List<Int> {
    if quiz.fits(rival, capacity) { runs.fits(by_runs(places, rival), capacity) }
  } by {
    if quiz.fits(rival, capacity) { fits_by_runs(quiz, places, runs, rival, capacity) }
  }

  cuts = runs.best_split(capacity) catch e {
    questions = steps[places[e.run]..places[e.run + 1]].filter(step => step.kind is :ask)
    proof blames_either_way(quiz, places, runs, e, capacity)
    fail DoesNotFit { line: questions[0].line, questions: questions.size, needs: e.needs, capacity }
  }

  at_steps = cuts.map(cut => places[cut])
  proof fits_either_way(quiz, places, runs, cuts, at_steps, capacity)
  at_steps
}

// The script's start and end are included. The introduction stays with the first question.
fn places_to_cut(steps: [Step]) -> List<Int> {
  proved require steps.size > 0
  claim are_places_to_cut(steps, result)

  var places: List<Int> = [0], has_question = false
  for at, step in steps {
    invariant has_question == has_question_before(steps, at)
    invariant every later in 1..places.size {
      places[later] < at
        and may_cut_before(steps, places[later])
        and every earlier in 0..later { places[earlier] < places[later] }
    }

    if step.kind is not :ask { continue }
    if has_question and not step.is_kept { places.push(at) }
    has_question = true
  }

  places.push(steps.size)
  places
}

// The tracks line up at each question, so a run is as long on one cassette as on any other.
fn measure(quiz: Quiz, places: [Int]) -> Runs {
  proved require are_places_to_cut(quiz.script.steps, places)
  claim if succeeds { measures(quiz, places, result) }

  var lengths = List<Millis>()
  for at in 1..places.size {
    invariant lengths.size == at - 1
    invariant every done in 0..at { lengths[..done].sum() == time_until(quiz, places[done]) }

    proof time_between(quiz, places[at - 1], places[at])
    lengths.push(length_of(quiz.script.steps[places[at - 1]..places[at]], quiz.script.tolerance))
  }

  Runs(lengths, quiz.opening?.length else 0, quiz.closing?.length else 0, quiz.script.leader)
}

fn excerpt(quiz: Quiz, from: Int, to: Int) -> Script {
  claim result.steps == quiz.steps_between(from, to) and result.tolerance == quiz.script.tolerance
  claim result.leader == quiz.script.leader

  var steps = List<Step>()
  if from > 0 and quiz.opening is some(opening) { steps.push(opening) }
  steps.extend(quiz.script.steps[from..to])
  if to < quiz.script.steps.size and quiz.closing is some(closing) { steps.push(closing) }
  Script(steps, quiz.script.tolerance, quiz.script.leader) catch _ {
    panic("whole questions make a script")
  }
}
