// Shows that a split of the runs, by their lengths, is a split of the quiz, and the other way
// round. Nothing here runs.
part of cutting

spec fn are_places_to_cut(steps: [Step], places: [Int]) -> Bool {
  places.size >= 2
    and places[0] == 0
    and places[places.size - 1] == steps.size
    and (every later in 0..places.size {
      every at in 0..later { places[at] < places[later] }
    })
    and (every at in 1..places.size - 1 { may_cut_before(steps, places[at]) })
    and every at in 0..steps.size {
      if may_cut_before(steps, at) { places.has(at) }
    }
}

spec fn time_until(quiz: Quiz, at: Int) -> Int {
  playing_time(quiz.script.steps[..at], quiz.script.tolerance)
}

spec fn measures(quiz: Quiz, places: [Int], runs: Runs) -> Bool {
  are_places_to_cut(quiz.script.steps, places)
    and runs.totals.size == places.size
    and runs.opening == (quiz.opening?.length else 0)
    and runs.closing == (quiz.closing?.length else 0)
    and runs.leader == quiz.script.leader
    and every at, place in places { runs.totals[at] == time_until(quiz, place) }
}

proof fn time_between(quiz: Quiz, from: Int, to: Int) {
  spec steps = quiz.script.steps

  require 0 <= from < to <= steps.size and (from == 0 or steps[from].kind is :ask)

  claim playing_time(steps[from..to], quiz.script.tolerance)
    == time_until(quiz, to) - time_until(quiz, from)

  if from > 0 {
    tape.adds_up_at_a_question(steps[..from], steps[from..to], quiz.script.tolerance)
  }
}

proof fn needs_its_playing_time(quiz: Quiz, places: [Int], runs: Runs, from: Int, to: Int) {
  require measures(quiz, places, runs) and 0 <= from < to < places.size

  claim runs.needs(from, to) == quiz.length_between(places[from], places[to])

  spec tolerance = quiz.script.tolerance
  spec body = quiz.script.steps[places[from]..places[to]]
  time_between(quiz, places[from], places[to])
  if from > 0 and quiz.opening is some(opening) {
    tape.adds_up_at_a_question([opening], body, tolerance)

    // By itself, the opening takes just its own length.
    tape.a_shared_passage_adds_its_length([], opening, tolerance)
  }

  // The copies of a closing needn't line up, but each follows the last passage on its own track.
  if quiz.closing is some(closing) {
    tape.a_shared_passage_adds_its_length(quiz.opening_at(places[from]) + body, closing, tolerance)
  }
}

spec fn is_same_split(places: [Int], run_cuts: [Int], step_cuts: [Int]) -> Bool {
  run_cuts.size == step_cuts.size
    and every at, cut in run_cuts { 0 <= cut < places.size and places[cut] == step_cuts[at] }
}

proof fn fits_either_way(
  quiz: Quiz,
  places: [Int],
  runs: Runs,
  run_cuts: [Int],
  step_cuts: [Int],
  limit: Int,
) {
  require measures(quiz, places, runs) and is_same_split(places, run_cuts, step_cuts)

  claim runs.fits(run_cuts, limit) == quiz.fits(step_cuts, limit)

  prove every at in 1..run_cuts.size {
    if run_cuts[at - 1] < run_cuts[at] {
      runs.needs(run_cuts[at - 1], run_cuts[at])
        == quiz.length_between(step_cuts[at - 1], step_cuts[at])
    }
  } by {
    if run_cuts[at - 1] < run_cuts[at] {
      needs_its_playing_time(quiz, places, runs, run_cuts[at - 1], run_cuts[at])
    }
  }
}

spec fn by_runs(places: [Int], step_cuts: [Int]) -> [Int] {
  step_cuts.map(step => places.find(step) else 0)
}

proof fn fits_by_runs(quiz: Quiz, places: [Int], runs: Runs, step_cuts: [Int], limit: Int) {
  require measures(quiz, places, runs) and quiz.fits(step_cuts, limit)

  claim is_same_split(places, by_runs(places, step_cuts), step_cuts)
  claim runs.fits(by_runs(places, step_cuts), limit)

  fits_either_way(quiz, places, runs, by_runs(places, step_cuts), step_cuts, limit)
}

proof fn has_room_either_way(
  quiz: Quiz,
  places: [Int],
  runs: Runs,
  run: Int,
  step: Int,
  limit: Int,
) {
  require measures(quiz, places, runs) and 0 <= run < places.size - 1
  require places[run] <= step < places[run + 1]

  claim runs.has_room_for(run, limit) == quiz.has_room_for(step, limit)

  prove every from in 0..=run {
    every to in run + 1..places.size {
      runs.needs(from, to) == quiz.length_between(places[from], places[to])
    }
  } by {
    needs_its_playing_time(quiz, places, runs, from, to)
  }
}

// Every step before the end of `count` runs is in one of them.
proof fn has_room_for_all(quiz: Quiz, places: [Int], runs: Runs, count: Int, limit: Int) {
  require measures(quiz, places, runs) and 0 <= count < places.size
  require every run in 0..count { runs.has_room_for(run, limit) }

  claim every step in 0..places[count] { quiz.has_room_for(step, limit) }

  if count > 0 {
    has_room_for_all(quiz, places, runs, count - 1, limit)
    prove every step in places[count - 1]..places[count] { quiz.has_room_for(step, limit) } by {
      has_room_either_way(quiz, places, runs, count - 1, step, limit)
    }
  }
}

proof fn blames_either_way(quiz: Quiz, places: [Int], runs: Runs, blame: Overlong, limit: Int) {
  require measures(quiz, places, runs) and runs.is_first_overlong(blame, limit)

  claim every step in 0..places[blame.run] { quiz.has_room_for(step, limit) }
  claim every step in places[blame.run]..places[blame.run + 1] {
    quiz.has_room_for(step, blame.needs) and not quiz.has_room_for(step, blame.needs - 1)
  } by {
    has_room_either_way(quiz, places, runs, blame.run, step, blame.needs)
    has_room_either_way(quiz, places, runs, blame.run, step, blame.needs - 1)
  }

  has_room_for_all(quiz, places, runs, blame.run, limit)
}
