fn shape(canal: Canal) -> List<(Kind, Int, Int)> {
  canal.pools.map(pool => (pool.kind, pool.low, pool.high))
}

test "a canal with one lock ends at the summit" {
  canal = Canal.new(Plan { west: [LockPlan { rise: 200 }], reservoir: 0 })
  expect shape(canal) == [(:river, 0, 0), (:lock, 0, 200), (:summit, 200, 200)]
  expect canal.paddles == [(0, 1), (1, 2)] and canal.summit() == 2
}

test "a staircase's locks meet, and the shorter side has the higher river" {
  canal = Canal.new(Plan {
    west: [LockPlan { rise: 300, is_full: true }],
    east: [LockPlan { rise: 250 }, LockPlan { rise: 150 }],
    reservoir: 0,
  })

  expect shape(canal) == [
    (:river, 100, 100),
    (:lock, 100, 400),
    (:summit, 400, 400),
    (:lock, 150, 400),
    (:lock, 0, 150),
    (:river, 0, 0),
  ]
  expect canal.pools.map(pool => pool.start) == [100, 400, 400, 150, 0, 0]
}

test "side ponds take the middle layers of their lock" {
  canal = Canal.new(Plan {
    west: [LockPlan { rise: 300, ponds: 1, are_ponds_full: true }],
    east: [LockPlan { rise: 400, ponds: 2 }],
    reservoir: 0,
  })

  expect shape(canal)[5..] == [(:pond, 200, 300), (:pond, 200, 300), (:pond, 100, 200)]
  expect canal.pools[5..].map(pool => pool.start) == [300, 200, 100]
  expect canal.paddles[4..] == [(1, 5), (3, 6), (3, 7)] and canal.pond_count() == 3
}

type SmallRise = Int where 1 <= it <= 500
type Ponds = Size where it <= 3
type LockCount = Size where it <= 3

test "any plan gets its locks and side ponds, stepping down from the summit to the rivers" (
  drawn: [(SmallRise, Bool, Ponds, Bool); 6],
  on_west: LockCount,
  on_east: LockCount,
) {
  locks = drawn[..on_west + on_east].map(((rise, is_full, ponds, are_ponds_full)) => LockPlan {
    rise,
    is_full,
    ponds,
    are_ponds_full,
  })

  canal = Canal.new(Plan { west: copy locks[..on_west], east: copy locks[on_west..], reservoir: 0 })
  pools = canal.pools
  for gate in 0..canal.gate_count {
    (lower, upper) = if gate < canal.summit() { (gate, gate + 1) } else { (gate + 1, gate) }
    expect pools[lower].high == pools[upper].low
  }

  places = List.filled_by(pools.size, at => at).filter(at => pools[at].kind is :lock)
  expect places.size == locks.size and places.count(at => at < canal.summit()) == on_west
  for number, lock in locks {
    pool = pools[places[number]]
    expect pool.high - pool.low == lock.rise
    expect pool.start == if lock.is_full { pool.high } else { pool.low }

    ponds = canal.paddles[canal.gate_count..].filter(sides => sides.0 == places[number])
    expect ponds.size == lock.ponds
    var ceiling = pool.high
    for (_, at) in ponds {
      pond = pools[at]
      expect pool.low <= pond.low and pond.high <= ceiling
      expect pond.start == if lock.are_ponds_full { pond.high } else { pond.low }
      ceiling = pond.low
    }
  }
}
