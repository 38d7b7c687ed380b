// Joins a quiz's cassettes into one tape, for `play`.
import ./cassettes { Cassette, lamps_on }
import ./millis { Millis }
import ./tape { Tape }

// The cassettes as the toy plays them, end to end. `swaps` says where each but the first starts.
pub data Playback { tape: Tape, swaps: List<Millis> = [] }

// Returns none if the cassettes add up to more than the largest position.
pub fn end_to_end(take cassettes: List<Cassette>) -> Playback? {
  claim if result is some(joined) { joined.joins(old cassettes) }
  claim if result is some(joined) { joined.has_blank_leaders(old cassettes) }
  claim if result is some(joined) {
    joined.tape.script.tolerance == (old cassettes)[0].tape.script.tolerance
  }

  var playback = Playback { tape: cassettes.remove(0).tape }
  for at, cassette in take cassettes {
    invariant playback.joins((old cassettes)[..at + 1])
    invariant playback.has_blank_leaders((old cassettes)[..at + 1])

    playback.swaps.push(playback.tape.length)
    if not playback.tape.append(take cassette.tape) { return none }
  }

  playback
}

// Each cassette follows straight on from those before it, and there's nothing else.
spec fn Playback.joins(self, cassettes: [Cassette]) -> Bool {
  @tape.starts.size == steps_on(cassettes)
    and @tape.length == time_on(cassettes)
    and @tape.lamps() == lamps_on(cassettes)
    and @swaps.size == cassettes.size - 1
    and (every at, swap in @swaps { swap == time_on(cassettes[..at + 1]) })
    and every at, cassette in cassettes {
      before = cassettes[..at]
      @tape.has_copy(cassette.tape, steps_on(before), time_on(before), lamps_on(before))
    }
}

spec fn Playback.has_blank_leaders(self, cassettes: [Cassette]) -> Bool {
  every at, cassette in cassettes {
    @tape.is_blank(time_on(cassettes[..at]), cassette.tape.script.leader)
  }
}

spec fn steps_on(cassettes: [Cassette]) -> Int { cassettes.sum(each => each.tape.starts.size) }
spec fn time_on(cassettes: [Cassette]) -> Int { cassettes.sum(each => each.tape.length) }
