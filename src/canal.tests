fn shape(canal: Canal) -> List<(Kind, Int, Int)> {
  canal.pools.map(pool => (pool.kind, pool.low, pool.high))
}

test "a canal with one lock ends at the summit" {
  canal = Canal.new(Plan { west: [LockPlan { rise: 200 }], reservoir: 0 })
  expect shape(canal) == [(:river, 0, 0), (:lock, 0, 200), (:summit, 200, 200)]
  expect canal.paddles == [(0, 1), (1, 2)] and canal.summit() == 2
}

test "a staircase's locks meet, and the shorter side has the higher river" {
  canal = Canal.new(Plan {
    west: [LockPlan { rise: 300, is_full: true }],
    east: [LockPlan { rise: 250 }, LockPlan { rise: 150 }],
    reservoir: 0,
  })

  expect shape(canal) == [
    (:river, 100, 100),
    (:lock, 100, 400),
    (:summit, 400, 400),
    (:lock, 150, 400),
    (:lock, 0, 150),
    (:river, 0, 0),
  ]
  expect canal.pools.map(pool => pool.start) == [100, 400, 400, 150, 0, 0]
}

test "side ponds take the middle layers of their lock" {
  canal = Canal.new(Plan {
    west: [LockPlan { rise: 300, ponds: 1, are_ponds_full: true }],
    east: [LockPlan { rise: 400, ponds: 2 }],
    reservoir: 0,
  })

  expect shape(canal)[5..] == [(:pond, 200, 300), (:pond, 200, 300), (:pond, 100, 200)]
  expect canal.pools[5..].map(pool => pool.start) == [300, 200, 100]
  expect canal.paddles[4..] == [(1, 5), (3, 6), (3, 7)] and canal.pond_count() == 3
}
