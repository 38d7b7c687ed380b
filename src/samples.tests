// Short ways to write scripts in tests.
import ./millis { Millis }
import ./script { Buttons, Step }

fn buttons(letters: Str) -> Buttons {
  [letters.has('A'), letters.has('B'), letters.has('C'), letters.has('D')]
}

pub fn say(length: Millis) -> Step { Step { kind: :say, length } }
pub fn ask(length: Millis) -> Step { Step { kind: :ask, length } }
pub fn pause(length: Millis) -> Step { Step { kind: :pause, length } }

pub fn reply(letters: Str, length: Millis) -> Step {
  Step { kind: :reply(buttons(letters)), length }
}

pub fn hint(letters: Str, length: Millis) -> Step { Step { kind: :hint(buttons(letters)), length } }
