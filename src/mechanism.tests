test "a slow motor takes longer to reach a position" {
  expect Motor { speed: 80 }.time_at(4000) == 5000
  expect Motor { speed: 80 }.position_at(5000) == 4000
  expect Motor { speed: 80 }.position_at(4999) == 3999
}

test "tape is allowed for the fastest motor, and rounded up" {
  expect Tolerance {}.tape_for(5000) == 5250
  expect Tolerance {}.tape_for(1) == 2
  expect Tolerance { fastest: 100 }.tape_for(5000) == 5000
}

test "a guard gap is the switch time on the fastest motor" {
  expect Tolerance { switch_time: 100, fastest: 1000 }.guard_gap() == 1000
  expect Tolerance { switch_time: 1, fastest: 110 }.guard_gap() == 2
  expect Tolerance { switch_time: 0, fastest: 1000 }.guard_gap() == 0
}

test "buttons are named by capital letters" {
  expect Track.from_letter("C") == :c
  expect Track.from_letter(each("", "E", "AB", "a")) is none
}
