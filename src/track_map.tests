import ./mechanism { Tolerance }
import ./samples { ask, hint, pause, reply, say }
import ./script { Script, Step }
import ./tape { lay_out }

test "draws each section to the full width" {
  opening: List<Step> = [say(1), ask(1000), pause(1200)]
  steps = opening + [reply("A", 3500), reply("BCD", 500), say(1300), hint("BC", 2000)]
  tape = lay_out(Script(steps, Tolerance { switch_time: 200, fastest: 100 }))
  expect draw(tape) == """
    Introduction, 0:00.000 to 0:00.001
      A ssssssssssssssssssssssssssssssssssssssssssssssssssssssssssssssssssssssss
      B ssssssssssssssssssssssssssssssssssssssssssssssssssssssssssssssssssssssss
      C ssssssssssssssssssssssssssssssssssssssssssssssssssssssssssssssssssssssss
      D ssssssssssssssssssssssssssssssssssssssssssssssssssssssssssssssssssssssss

    Question 1, 0:00.001 to 0:07.201
      A ??????????************..rrrrrrrrrrrrrrrrrrrrrrrrrrrrrrrrrrrsssssssssssss
      B ??????????************..rrrrrssssssssssssshhhhhhhhhhhhhhhhhhhh..........
      C ??????????************..rrrrrssssssssssssshhhhhhhhhhhhhhhhhhhh..........
      D ??????????************..rrrrrsssssssssssss..............................

    {legend}

    """
}
