fn flight(first: Int, last: Int) -> Flight { Flight { first, last } }
fn lane(index: Size, count: Size) -> Lane { Lane { index, count } }

test "a chain shares the picture, and then a lone streamer has it all" {
  expect assign([flight(0, 10), flight(5, 15), flight(11, 20), flight(21, 30)])
    == [lane(0, 2), lane(1, 2), lane(0, 2), lane(0, 1)]
  expect assign([]) == []
}

test "one frame together is an overlap" {
  expect assign([flight(0, 10), flight(10, 20)]) == [lane(0, 2), lane(1, 2)]
  expect assign([flight(7, 7), flight(7, 7)]) == [lane(0, 2), lane(1, 2)]
}

type Few = Int where 0 <= it <= 30

test "there are no more lanes than streamers on screen at once" (written: List<(Few, Few)>) {
  flights =
    written.map(((first, length)) => flight(first, first + length)).sorted_by(it => it.first)
  var busiest = 0
  for frame in 0..=60 {
    busiest = max(busiest, flights.count(it => it.first <= frame <= it.last))
  }

  expect (assign(flights).map(it => it.count).max() else 0) == busiest
}

test "lanes fill the height" {
  expect lane(0, 1).rows(1080) == (0, 1080)
  expect [0, 1, 2].map(index => lane(index, 3).rows(11)) == [(0, 4), (4, 8), (8, 11)]
}
