import random

test "one thread takes the tiles in diagonal waves" {
  var schedule = Schedule.new(2, 3), order = List<Text>()
  while schedule.start_next() is some(place) {
    order.push("{place.row}{place.column}")
    schedule.finish(place)
  }

  expect order.join(" ") == "00 01 10 02 11 12"
}

test "a tile doesn't wait for the rest of the wave before it" {
  var schedule = Schedule.new(2, 3)
  schedule.finish(schedule.start_next() else panic("the first tile is ready"))
  expect schedule.start_next() == Place { row: 0, column: 1 }
  expect schedule.start_next() == Place { row: 1, column: 0 }
  expect schedule.start_next() is none
  schedule.finish(Place { row: 0, column: 1 })
  expect schedule.start_next() == Place { row: 0, column: 2 }
}

type Few = Size where it <= 6

test "in whatever order tiles finish, each runs once, after its neighbors" (
  rows: Few,
  columns: Few,
  seed: u64,
) {
  var schedule = Schedule.new(rows, columns), rng = random.new(seed)
  var running = List<Place>(), finished = Set<(Int, Int)>()
  loop {
    while schedule.start_next() is some(place) {
      expect place.row == 0 or finished.has((place.row - 1, place.column))
      expect place.column == 0 or finished.has((place.row, place.column - 1))
      running.push(place)
    }

    expect schedule.is_complete() == running.is_empty()
    if running.is_empty() { break }
    done = running.swap_remove(rng.below(running.size))
    expect finished.add((done.row, done.column))
    schedule.finish(done)
  }

  expect finished.size == rows * columns
}
