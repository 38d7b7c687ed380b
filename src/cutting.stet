// Chooses where to cut a quiz into cassettes. It measures the runs of questions that have to stay
// together, has split.stet decide from their lengths, and turns the answer back into steps.
// So `run_cuts` counts the runs before each cut, and `step_cuts` counts the steps.
import ./millis { Millis }
import ./quiz { Quiz, may_cut_before }
import ./script { Step, has_question_before }
import ./split { Overlong, Runs }
import ./tape { length_of, playing_time }

part proofs/cutting

// No split fits. The run of questions that starts on this line is the first that fits on no
// cassette, alone or with its neighbours.
pub data DoesNotFit { line: Int, questions: Int, needs: Int, capacity: Millis }

// The question fits on no cassette, and the length that it's said to need is the least that would
// hold it. Every question before it does fit on one.
pub spec fn DoesNotFit.is_fair(self, quiz: Quiz) -> Bool {
  steps = quiz.script.steps
  quiz.capacity == @capacity and @needs > @capacity and any at, step in steps {
    step.kind is :ask
      and step.line == @line
      and quiz.has_room_for(at, @needs)
      and not quiz.has_room_for(at, @needs - 1)
      and every earlier in 0..at {
        if steps[earlier].kind is :ask { quiz.has_room_for(earlier, @capacity) }
      }
  }
}

// Returns the step at which each cassette starts, and then the end of the script.
pub fn choose_cuts(quiz: Quiz, capacity: Millis) -> List<Int> {
  proved require quiz.capacity == capacity
  claim if succeeds { quiz.fits(result, capacity) }
  claim if fails DoesNotFit(blame) { blame.is_fair(quiz) }
  claim every rival: List<Int> {
    if quiz.fits(rival, capacity) {
      if succeeds { result.size <= rival.size } else { never fails DoesNotFit }
    }
  }

  steps = quiz.script.steps
  places = places_to_cut(steps)
  runs = measure(quiz, places)
  prove every rival: List<Int> {
    if quiz.fits(rival, capacity) { runs.fits(by_runs(places, rival), capacity) }
  } by {
    if quiz.fits(rival, capacity) { fits_by_runs(quiz, places, runs, rival, capacity) }
  }

  run_cuts = runs.best_split(capacity) catch e {
    questions = steps[places[e.run]..places[e.run + 1]].filter(step => step.kind is :ask)
    proof blames_either_way(quiz, places, runs, e, capacity)
    fail DoesNotFit { line: questions[0].line, questions: questions.size, needs: e.needs, capacity }
  }

  step_cuts = run_cuts.map(cut => places[cut])
  proof fits_either_way(quiz, places, runs, run_cuts, step_cuts, capacity)
  step_cuts
}

// The script's start and end are included. The introduction stays with the first question.
fn places_to_cut(steps: [Step]) -> List<Int> {
  proved require steps.size > 0
  claim are_places_to_cut(steps, result)

  var places: List<Int> = [0], has_question = false
  for at, step in steps {
    invariant has_question == has_question_before(steps, at)
    invariant every later in 1..places.size {
      places[later] < at
        and may_cut_before(steps, places[later])
        and every earlier in 0..later { places[earlier] < places[later] }
    }

    if step.kind is not :ask { continue }
    if has_question and not step.is_kept { places.push(at) }
    has_question = true
  }

  places.push(steps.size)
  places
}

// The tracks line up at each question, so a run is as long on one cassette as on any other.
fn measure(quiz: Quiz, places: [Int]) -> Runs {
  proved require are_places_to_cut(quiz.script.steps, places)
  claim if succeeds { measures(quiz, places, result) }

  var lengths = List<Millis>()
  for at in 1..places.size {
    invariant lengths.size == at - 1
    invariant every done in 0..at { lengths[..done].sum() == time_until(quiz, places[done]) }

    proof time_between(quiz, places[at - 1], places[at])
    lengths.push(length_of(quiz.script.steps[places[at - 1]..places[at]], quiz.script.tolerance))
  }

  Runs(lengths, quiz.opening?.length else 0, quiz.closing?.length else 0, quiz.script.leader)
}
