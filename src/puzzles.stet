// The summer's puzzles, in order. No target is written here: each is the water that the solver's
// own route draws when it's played.
import ./canal { Boat, Canal, Length, LockPlan, Plan }
import ./keys
import ./rules { Move, Position }
import ./solver

// What the reservoir holds when it's full.
pub const reservoir_capacity = 4000

pub data Setting { name: Text, date: Text, lesson: Text, plan: Plan }

pub type Puzzle {
  pub readonly name: Text,
  pub readonly date: Text,
  pub readonly lesson: Text,
  pub readonly start: Position,
  // The moves by which the program reached the target.
  pub readonly route: List<Move>,
  pub readonly target: Int,
}
  // Played from the start, the route finishes the puzzle and draws exactly the target.
  claim rules.is_untouched(@start)
  claim solver.finishes_with(@start, @route, @target)

pub fn Puzzle.new(setting: Setting) -> Puzzle {
  start = Position.new(Canal.new(setting.plan))
  route = solver.best_route(start) else panic("{setting.name} can't be solved")
  Puzzle {
    name: setting.name,
    date: setting.date,
    lesson: setting.lesson,
    start,
    route: route.moves,
    target: route.water,
  }
}

// The keys that a player would press to follow the route.
pub fn Puzzle.route_keys(self) -> Text {
  @route.map(move => "{keys.for_move(@start.canal.value, move)}").join("")
}

fn eastbound(name: Str, length: Length) -> Boat { Boat { name, length, heading: :east } }
fn westbound(name: Str, length: Length) -> Boat { Boat { name, length, heading: :west } }

pub const settings: List<Setting> = [
  Setting {
    name: "Primrose Lock",
    date: "2 May",
    lesson: "Take Heron up to the summit. A gate opens only between matching levels. A paddle lets water through until they match.",
    plan: Plan { west: [LockPlan { rise: 200 }], boats: [eastbound("Heron", 3)], reservoir: 3900 },
  },
  Setting {
    name: "Miller's Drop",
    date: "14 May",
    lesson: "Two boats are going down, and the lock is empty. Every fill comes out of the reservoir, and every emptying is lost to the river.",
    plan: Plan {
      east: [LockPlan { rise: 240 }],
      boats: [eastbound("Barley", 3), eastbound("Dusty", 3)],
      reservoir: 3700,
    },
  },
  Setting {
    name: "Turn and Turn About",
    date: "27 May",
    lesson: "One lockful can lift a boat and then lower another. See which way the lock is set before you choose who goes first.",
    plan: Plan {
      west: [LockPlan { rise: 260, is_full: true }],
      boats: [
        eastbound("Otter", 3),
        eastbound("Teasel", 3),
        westbound("Mabel", 3),
        westbound("Rook", 3),
      ],
      reservoir: 3450,
    },
  },
  Setting {
    name: "Cuckoo Hill",
    date: "8 June",
    lesson: "Now over the top. A boat spends water on both sides of the hill, unless it finds a lock that another boat has left ready.",
    plan: Plan {
      west: [LockPlan { rise: 280 }],
      east: [LockPlan { rise: 220 }],
      boats: [eastbound("Plover", 3), westbound("Juniper", 3)],
      reservoir: 3200,
    },
  },
  Setting {
    name: "Regatta Day",
    date: "21 June",
    lesson: "Boats going the same way can share a lock. It's 21 m long: room for three 7 m boats, or for one of 7 m and one of 14 m.",
    plan: Plan {
      west: [LockPlan { rise: 240 }],
      east: [LockPlan { rise: 240, is_full: true }],
      boats: [
        eastbound("Wren", 1),
        eastbound("Pip", 1),
        eastbound("Damson", 2),
        eastbound("Bramble", 2),
      ],
      reservoir: 2900,
    },
  },
  Setting {
    name: "Thrift Pond",
    date: "3 July",
    lesson: "A side pond saves part of a lockful. Let the lock into the pond before you empty it, and let the pond back in before you fill it.",
    plan: Plan {
      west: [LockPlan { rise: 360, is_full: true, ponds: 1 }],
      boats: [westbound("Sorrel", 3), westbound("Martha", 3), westbound("Coot", 3)],
      reservoir: 2600,
    },
  },
  Setting {
    name: "Two Sisters Deep",
    date: "15 July",
    lesson: "Two ponds can save half. Going down, use the high pond and then the low one. Going up, use the low one and then the high.",
    plan: Plan {
      east: [LockPlan { rise: 480, is_full: true, ponds: 2 }],
      boats: [
        westbound("Comfrey", 3),
        westbound("Linnet", 2),
        westbound("Moth", 1),
        westbound("Tansy", 2),
      ],
      reservoir: 2300,
    },
  },
  Setting {
    name: "Jacob's Stairs",
    date: "28 July",
    lesson: "In a staircase, the lower lock is filled by emptying the upper one into it. Boats can't pass on the stairs, so think about who should go last.",
    plan: Plan {
      west: [LockPlan { rise: 220 }, LockPlan { rise: 220, is_full: true }],
      boats: [
        westbound("Esau", 3),
        westbound("Leah", 3),
        eastbound("Angel", 3),
        eastbound("Rachel", 3),
      ],
      reservoir: 2050,
    },
  },
  Setting {
    name: "Narrow Neck",
    date: "9 August",
    lesson: "Two pairs meet, and the summit has only two berths. A boat can wait in a lock, but nothing coming the other way can pass it there.",
    plan: Plan {
      west: [LockPlan { rise: 300 }],
      east: [LockPlan { rise: 200 }],
      boats: [
        eastbound("Ember", 2),
        eastbound("Gnat", 1),
        westbound("Hazel", 2),
        westbound("Sloe", 1),
      ],
      berths: 2,
      reservoir: 1800,
    },
  },
  Setting {
    name: "Harvest Home",
    date: "22 August",
    lesson: "The grain is going east and the ponds are dry. Pair the boats well, and save something from every lockful.",
    plan: Plan {
      west: [LockPlan { rise: 360, ponds: 1 }],
      east: [LockPlan { rise: 360, is_full: true, ponds: 1 }],
      boats: [
        eastbound("Sheaf", 2),
        eastbound("Mouse", 1),
        eastbound("Thresher", 3),
        eastbound("Gleaner", 2),
        westbound("Cider", 3),
      ],
      berths: 3,
      reservoir: 1600,
    },
  },
  Setting {
    name: "Parched Pike",
    date: "4 September",
    lesson: "A staircase on one side, a single lock on the other, and two berths between them. Decide which group will have to split up.",
    plan: Plan {
      west: [LockPlan { rise: 200 }, LockPlan { rise: 200 }],
      east: [LockPlan { rise: 300 }],
      boats: [
        eastbound("Adder", 1),
        eastbound("Burr", 1),
        eastbound("Cricket", 1),
        westbound("Curlew", 2),
        westbound("Gorse", 1),
      ],
      berths: 2,
      reservoir: 1250,
    },
  },
  Setting {
    name: "Last Water",
    date: "19 September",
    lesson: "Rain is promised for tomorrow. Today there are four boats, a puddle of a reservoir, and everything that you've learned.",
    plan: Plan {
      west: [LockPlan { rise: 480, is_full: true, ponds: 2 }],
      east: [LockPlan { rise: 240 }, LockPlan { rise: 240 }],
      boats: [
        eastbound("Patience", 2),
        eastbound("Hope", 1),
        westbound("Endeavour", 3),
        westbound("Swallow", 3),
      ],
      berths: 2,
      reservoir: 1100,
    },
  },
]
