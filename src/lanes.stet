// Shares the picture's height among streamers that are on screen together.

// The frames that a streamer is on screen for, including both ends.
pub data Flight { first: Int, last: Int } where first <= last

// One of `count` equal bands, numbered from the top.
pub data Lane { index: Size, count: Size } where index < count

pub spec fn overlap(a: Flight, b: Flight) -> Bool { a.first <= b.last and b.first <= a.last }
pub spec fn are_apart(a: Lane, b: Lane) -> Bool { a.count == b.count and a.index != b.index }

// Returns each flight's lane. A chain of overlapping flights splits the picture into as few lanes
// as it can, so a streamer that's alone has the full height, and none changes lanes in flight.
pub fn assign(flights: [Flight]) -> List<Lane> {
  proved require every i in 1..flights.size { flights[i - 1].first <= flights[i].first }
  claim result.size == flights.size
  claim every j in 0..flights.size {
    every i in 0..j {
      if overlap(flights[i], flights[j]) { are_apart(result[i], result[j]) }
    }
  }

  var lanes = List<Lane>()
  while lanes.size < flights.size {
    invariant every i in 0..lanes.size {
      every j in lanes.size..flights.size { flights[i].last < flights[j].first }
    }

    rest = flights[lanes.size..]
    lanes.append(assign_chain(rest[..chain_size(rest)]))
  }

  lanes
}

// Returns how many flights there are before the screen is first clear.
fn chain_size(flights: [Flight]) -> Size {
  require flights.size > 0
  claim 1 <= result <= flights.size
  claim result == flights.size or every i in 0..result { flights[i].last < flights[result].first }

  var last = flights[0].last
  for at in 1..flights.size {
    if flights[at].first > last { return at }
    last = max(last, flights[at].last)
  }

  flights.size
}

// Gives each flight the highest lane that's free.
fn assign_chain(flights: [Flight]) -> List<Lane> {
  claim result.size == flights.size
  claim every j in 0..flights.size {
    every i in 0..j {
      if overlap(flights[i], flights[j]) { are_apart(result[i], result[j]) }
    }
  }

  var busy_until = List<Int>(), indexes = List<Size>()
  for at, flight in flights {
    invariant indexes.size == at
    invariant every i in 0..at {
      indexes[i] < busy_until.size and flights[i].last <= busy_until[indexes[i]]
    }

    invariant every j in 0..at {
      every i in 0..j {
        if overlap(flights[i], flights[j]) { indexes[i] != indexes[j] }
      }
    }

    if busy_until.find_where(last => last < flight.first) is some(free) {
      busy_until[free] = flight.last
      indexes.push(free)
    } else {
      indexes.push(busy_until.size)
      busy_until.push(flight.last)
    }
  }

  indexes.map(index => Lane { index, count: busy_until.size })
}

// Returns the lane's first row, and the row after its last. Lanes meet on even rows, since two rows
// may share their color samples.
pub fn Lane.rows(self, height: u16) -> (Int, Int) {
  require @count <= most_lanes(height)
  claim 0 <= result.0 < result.1 <= height
  claim result.0 % 2 == 0 and (result.1 % 2 == 0 or result.1 == height)

  pairs = most_lanes(height)
  (2 * (pairs * @index / @count), min(2 * (pairs * (@index + 1) / @count), Int(height)))
}

pub fn most_lanes(height: u16) -> Int { (Int(height) + 1) / 2 }

pub proof fn lanes_share_no_row(upper: Lane, lower: Lane, height: u16) {
  require are_apart(upper, lower), upper.index < lower.index, upper.count <= most_lanes(height)
  claim upper.rows(height).1 <= lower.rows(height).0
}
