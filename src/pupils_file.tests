const two_pauses = [Pause { from: 1000, to: 2000 }, Pause { from: 8000, to: 9000 }]

fn mistake_in(text: Str) -> Text {
  _ = parse(text, two_pauses) catch e { return "{e.line else 0}: {e.message}" }
  "no mistake"
}

test "a press after a lamp follows that pupil's motor" {
  text = """
    pupil Baraka Otieno
      motor 80%
      press B 0.5 after lamp 2
    pupil Amina
      press C 0.5 after lamp 2
    pupil Zawadi
    """
  expect parse(text, two_pauses) == [
    Pupil {
      name: "Baraka Otieno",
      motor: Motor { speed: 80 },
      presses: [Press { time: 10_500, track: :b }],
    },
    Pupil { name: "Amina", motor: Motor {}, presses: [Press { time: 8500, track: :c }] },
    Pupil { name: "Zawadi", motor: Motor {}, presses: [] },
  ]
}

test "presses are sorted by time, and ties stay as they were written" {
  pupils = parse("pupil P\npress A at 5\npress D at 1\npress B 0 after lamp 1", two_pauses)
  expect pupils[0].presses.map(press => press.track.letter) == ["D", "B", "A"]
}

test "names the mistake" {
  expect mistake_in("# Nobody") == "0: there are no pupils"
  expect mistake_in("pupil") == "1: expected a name, but the line ended"
  expect mistake_in("press A at 1") == `1: expected pupil, but found "press"`
  expect mistake_in("pupil P\nshout") == `2: expected pupil, motor or press, but found "shout"`
  expect mistake_in("pupil P\npress E at 1") == `2: expected A, B, C or D, but found "E"`
  expect mistake_in("pupil P\npress A 1") == `2: expected "after lamp", but the line ended`
  expect mistake_in("pupil P\npress A 1 after 2") == `2: expected "after lamp", but found "2"`
  expect mistake_in("pupil P\nmotor 0%") == `2: expected a speed from 1% to 1000%, but found "0%"`
  expect mistake_in("pupil P\npress A 1000000000 after lamp 1")
    == "2: this press is more than 31 years away"
}

test "refuses a lamp that never lights" {
  lamp = each("0", "3", "one")
  expect mistake_in("pupil P\npress A 1 after lamp {lamp}")
    == "2: expected a lamp from 1 to 2, but found \"{lamp}\""
}

test "a motor can't change its speed" {
  earlier = each("motor 90%", "press A at 1")
  expect mistake_in("pupil P\n{earlier}\nmotor 80%")
    == "3: a motor has to come straight after its pupil's name"
}
