import ./millis { max_millis }
import ./plain_split

fn no_leader(lengths: [Millis], opening: Millis, closing: Millis) -> Runs {
  Runs(lengths, opening, closing, leader: 0)
}

test "an exact fit is allowed, and one cassette has no opening or closing" {
  expect no_leader([10, 10], 2, 2).best_split(20) == [0, 2]
  expect no_leader([10, 10], 2, 2).best_split(19) == [0, 1, 2]
}

test "cassettes come out even, and then the earlier ones take the most" {
  expect no_leader([10; 4], 0, 0).best_split(35) == [0, 2, 4]
  expect no_leader([10; 7], 0, 0).best_split(30) == [0, 3, 6, 7]
}

test "a run that is too long alone may fit on the first cassette or the last" {
  expect no_leader([1, 12, 5], 8, 0).best_split(13) == [0, 2, 3]
  expect no_leader([10, 12, 5], 1, 8).best_split(18) == [0, 1, 3]
}

test "the first run that no cassette could carry is blamed" {
  expect no_leader([1, 12, 50], 8, 1).best_split(14) fails Overlong { run: 2, needs: 58 }
  expect no_leader([1, 12, 50], 8, 1).best_split(13) fails Overlong { run: 1, needs: 14 }
  expect no_leader([15], 8, 1).best_split(14) fails Overlong { run: 0, needs: 15 }
}

test "a blamed run needs the least of being alone, first, last, or on the only cassette" {
  expect no_leader([5, 20, 5], 1, 2).best_split(10) fails Overlong { run: 1, needs: 23 }
  expect no_leader([1, 20, 5], 4, 2).best_split(10) fails Overlong { run: 1, needs: 23 }
  expect no_leader([5, 20, 1], 2, 4).best_split(10) fails Overlong { run: 1, needs: 23 }
  expect no_leader([1, 20, 2], 8, 8).best_split(10) fails Overlong { run: 1, needs: 23 }
}

test "every length may be the largest" {
  expect no_leader([max_millis; 3], 0, 0).best_split(max_millis) == [0, 1, 2, 3]
  expect no_leader([1, max_millis, 1], max_millis, max_millis)
    .best_split(max_millis) fails Overlong { run: 0, needs: 1_000_000_000_001 }
}

fn check_against_every_split(
  lengths: [Millis],
  opening: Millis,
  closing: Millis,
  leader: Millis,
  capacity: Millis,
) {
  runs = Runs(lengths, opening, closing, leader)
  places = List.filled_by(lengths.size + 1, at => Int(at))
  length = plain_length(lengths, opening, closing, leader, _, _)
  expected = plain_split.choose(places, capacity, length)

  cuts = runs.best_split(capacity) catch e {
    expect expected is none
    expect plain_split.blame(places, capacity, length) == (Int(e.run), e.needs)
    return
  }

  expect cuts == expected
}

fn plain_length(
  lengths: [Millis],
  opening: Millis,
  closing: Millis,
  leader: Millis,
  from: Int,
  to: Int,
) -> Int {
  var parts = copy lengths[from..to]
  parts.push(leader)
  if from != 0 { parts.push(opening) }
  if to != lengths.size { parts.push(closing) }
  parts.sum(part => Int(part))
}

test "agrees with trying every split, for every small quiz of four runs" {
  (opening, closing, leader) = (each(0, 1, 4), each(0, 1, 4), each(0, 2))
  for pattern in 0..81 {
    lengths = [1, 3, 9, 27].map(place => Millis(1 + pattern / place % 3))
    for capacity in 1..=12 {
      check_against_every_split(lengths, opening, closing, leader, capacity)
    }
  }
}

type Short = Int where 0 <= it <= 9
type Roomy = Int where 8 <= it <= 40

test "agrees with trying every split, for longer ones" (
  first: Short,
  more: [Short?; 9],
  opening: Short,
  closing: Short,
  leader: Short,
  capacity: Roomy,
) {
  lengths = ([first] + more.filter_map(length => length)).map(length => Millis(length + 1))
  check_against_every_split(lengths, opening, closing, leader, capacity)
}
