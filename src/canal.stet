// The parts of a canal that never change: its pools, the gates and paddles between them, and its
// boats.
//
// Levels are in centimetres above the lower river, and water is in cubic metres. Every lock and
// side pond covers 100 m², so one centimetre of its level is exactly one cubic metre.

pub type Kind = river | lock | summit | pond

// A body of water. It can't drain below `low`, and what would rise above `high` spills over a weir
// to the river. A river and the summit have a single level.
pub data Pool { kind: Kind, low: Int, high: Int, start: Int } where low <= start <= high

pub type Rise = Int where it > 0

pub data LockPlan {
  rise: Rise,
  is_full: Bool = false,
  ponds: Size = 0,
  are_ponds_full: Bool = false,
}

// Lengths are in thirds of a lock.
pub const lock_length = 3
pub type Length = Int where 1 <= it <= lock_length

// A boat starts at one end of the canal, and only ever moves toward the other.
pub table Heading | step: Int {
  east            | 1
  west            | -1
}

pub data Boat { name: Text, length: Length, heading: Heading }

// The locks on each side of the summit, from west to east. Two on one side make a staircase. With
// none, the canal ends at the summit.
pub data Plan {
  west: List<LockPlan> = [],
  east: List<LockPlan> = [],
  boats: List<Boat> = [],
  berths: Size? = none,
  reservoir: Size,
}
  where berths is none or not (west.is_empty() or east.is_empty()),
    "boats start and finish at the end of a canal, so a summit there can't have a limit"

pub type Canal {
  // The pools that boats use, from west to east, and then the side ponds.
  pub readonly pools: List<Pool>,
  // Gate n stands between pools n and n + 1.
  pub readonly gate_count: Size,
  // The two pools that each paddle joins. Paddle n is at gate n, and the side ponds' come after
  // those, each with its lock first.
  pub readonly paddles: List<(Size, Size)>,
  pub readonly boats: List<Boat>,
  // How many boats the summit can hold, or none if there's no limit.
  pub readonly berths: Size?,
  // What the reservoir holds at the start.
  pub readonly reservoir: Size,
} where gate_count < pools.size
  // Boats can't reach a side pond.
  claim every at, pool in @pools { (pool.kind is :pond) == (at > @gate_count) }

  // Each end has room for any number of boats.
  claim every at, pool in @pools {
    if at == 0 or at == @gate_count {
      pool.kind is :river or (pool.kind is :summit and @berths is none)
    }
  }

  // The rivers and the summit keep their levels, and a lock has a rise.
  claim every pool in @pools {
    pool.kind is :pond or (pool.kind is :lock) == (pool.low < pool.high)
  }

  // Each gate has its paddle, and each of the others joins a lock to a pond of its own.
  claim @paddles.size == @pools.size - 1
  claim every paddle, sides in @paddles {
    sides.0 <= paddle
      and sides.1 == paddle + 1
      and if paddle < @gate_count { sides.0 == paddle } else { @pools[sides.0].kind is :lock }
  }

  // Beside the summit there are only locks, which are level with it when they're full.
  claim every gate in 0..@gate_count {
    meets_summit(@pools[gate], @pools[gate + 1]) and meets_summit(@pools[gate + 1], @pools[gate])
  }

  // What spills from a lock or a side pond has a river below it to run to.
  claim every pool in @pools { can_spill(pool, @pools[0], @pools[@gate_count]) }

spec fn can_spill(pool: Pool, west_end: Pool, east_end: Pool) -> Bool {
  pool.kind is :river | :summit or is_above_river(pool, west_end) or is_above_river(pool, east_end)
}

spec fn is_above_river(pool: Pool, end: Pool) -> Bool {
  end.kind is :river and end.high <= pool.low
}

spec fn meets_summit(pool: Pool, neighbor: Pool) -> Bool {
  neighbor.kind is not :summit or (pool.kind is :lock and pool.high == neighbor.high)
}

pub fn Canal.new(plan: Plan) -> Canal {
  west_rise = plan.west.sum(lock => lock.rise)
  top = max(west_rise, plan.east.sum(lock => lock.rise))

  var pools = List<Pool>(), level = top - west_rise
  if not plan.west.is_empty() { pools.push(steady_pool(:river, level)) }
  for done, lock in plan.west {
    invariant done == 0
      or (pools.last() is some(last) and last.kind is :lock and last.high == level)

    pools.push(lock_pool(lock, level))
    level += lock.rise
  }

  pools.push(steady_pool(:summit, top))
  for done, lock in plan.east {
    invariant pools.last() is some(last)
      and last.low == level
      and (last.kind is :summit) == (done == 0)

    level -= lock.rise
    pools.push(lock_pool(lock, level))
  }

  if not plan.east.is_empty() { pools.push(steady_pool(:river, level)) }

  gate_count = pools.size - 1
  var paddles: List<(Size, Size)> = []
  for gate in 0..gate_count { paddles.push((gate, gate + 1)) }

  lock_plans = plan.west + plan.east
  var locks_done = 0
  prove every gate in 0..gate_count {
    meets_summit(pools[gate], pools[gate + 1]) and meets_summit(pools[gate + 1], pools[gate])
  }

  for index in 0..=gate_count {
    if pools[index].kind is not :lock { continue }
    for pond in side_ponds(lock_plans[locks_done], pools[index].low) {
      paddles.push((index, pools.size))
      pools.push(pond)
    }

    locks_done += 1
  }

  Canal {
    pools,
    gate_count,
    paddles,
    boats: plan.boats,
    berths: plan.berths,
    reservoir: plan.reservoir,
  }
}

fn steady_pool(kind: Kind, level: Int) -> Pool {
  Pool { kind, low: level, high: level, start: level }
}

fn lock_pool(lock: LockPlan, low: Int) -> Pool {
  high = low + lock.rise
  Pool { kind: :lock, low, high, start: if lock.is_full { high } else { low } }
}

// Returns a lock's ponds, the highest first. The rise is cut into equal layers. Each pond takes the
// layer above its own from a falling lock, and gives it to the layer below in a rising one, so the
// top and bottom layers have no pond.
fn side_ponds(lock: LockPlan, lock_low: Int) -> List<Pool> {
  claim every pond in result { pond.kind is :pond and pond.low >= lock_low }

  layer = lock.rise / (lock.ponds + 2)
  List.filled_by(lock.ponds, index => {
    low = lock_low + (lock.ponds - index) * layer
    high = low + layer
    Pool { kind: :pond, low, high, start: if lock.are_ponds_full { high } else { low } }
  })
}

pub fn Canal.summit(self) -> Size {
  @pools.find_where(pool => pool.kind is :summit) else panic("every canal has a summit")
}

pub fn Canal.pond_count(self) -> Size { @paddles.size - @gate_count }

// Whether this pool is a lock, with this gate at one end of it.
pub fn Canal.is_lock_gate(self, gate: Size, pool: Size) -> Bool {
  @pools[pool].kind is :lock and (pool == gate or pool == gate + 1)
}

// The pool in which a boat with this heading starts.
pub fn Canal.origin(self, heading: Heading) -> Size {
  if heading is :east { 0 } else { @gate_count }
}

pub fn Canal.destination(self, heading: Heading) -> Size {
  if heading is :east { @gate_count } else { 0 }
}
