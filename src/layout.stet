// What rules 1 to 6 in NOTES.md ask of where the steps go, for any way at all of putting a script
// on one tape. That's the yardstick for rule 7, that no tape is shorter, so it calls none of the
// code that lays a tape out. Nothing here runs.
import ./mechanism { Track }
import ./script { Script }

pub spec data Span { from: Int, to: Int }

// `spans` says where each step is on tracks A to D. Where a step wasn't written for a track, its
// span there means nothing. Pauses and silences may be as long as you like.
pub spec data Layout { spans: List<[Span; 4]>, length: Int }

pub spec fn Layout.keeps_the_rules(self, script: Script) -> Bool {
  @spans.size == script.steps.size and @length >= script.leader and every at in 0..@spans.size {
    every track: Track {
      if script.steps[at].is_written_for(track) { @is_well_placed(script, at, track) }
    }
  }
}

spec fn Layout.is_well_placed(self, script: Script, at: Int, track: Track) -> Bool {
  step = script.steps[at]
  span = @spans[at][Int(track)]
  has_room = if step.kind is :pause {
    script.tolerance.lasts(span.to - span.from, step.length)
  } else {
    span.to - span.from == step.length
  }

  span.from >= script.leader
    and has_room
    and (if step.kind is :ask | :pause { span == @spans[at][0] })
    and @can_follow(script, at, track, @length)
    and every later in at + 1..@spans.size {
      if script.steps[later].is_written_for(track) {
        @can_follow(script, at, track, @spans[later][Int(track)].from)
      }
    }
}

// By `position`, step `at` is over, and a press at the last moment of a pause has had time to
// switch.
spec fn Layout.can_follow(self, script: Script, at: Int, track: Track, position: Int) -> Bool {
  silence = position - @spans[at][Int(track)].to
  if script.steps[at].kind is not :pause { return silence >= 0 }
  script.tolerance.lasts(silence, script.tolerance.switch_time)
}
