// How air moves through a house. It's counted in whole puffs, so that every room balances exactly.
import ./plan { Gap, Link, Plan, first_indoor_space, sheltered_side, windy_side }
import ./pressure
import ./subset { Subset }

// How many puffs the whole force of the wind would drive under one bedroom door.
pub const one_window = 100_000

// This is far more than any house's gaps can let through.
const most_puffs = 1000 * one_window

// The air that passes along one link, from the space with the higher pressure. `quota` is what the
// pressures call for, which can differ from `puffs` by a rounding error.
pub data Draft { from: Int, to: Int, quota: Int, puffs: Int = 0 }

// The crack under a bedroom door is far narrower than anything else. That makes each open window
// worth about the same, so a player can count them by the strength of a draft.
pub table width(gap: Gap) -> F64 {
  :under_door => 1.0
  :archway    => 25.0
  else        => 200.0
}

fn is_open(gap: Gap, windows: Subset, doors: Subset) -> Bool {
  match gap {
    :door(door) => doors.has(door)
    :window(bedroom) => windows.has(bedroom)
    else => true
  }
}

spec fn follows(draft: Draft, link: Link) -> Bool {
  (draft.from == link.from and draft.to == link.to)
    or (draft.from == link.to and draft.to == link.from)
}

spec fn entering(drafts: [Draft], space: Int) -> Int {
  drafts.sum(draft => if draft.to == space { draft.puffs } else { 0 })
}

spec fn leaving(drafts: [Draft], space: Int) -> Int {
  drafts.sum(draft => if draft.from == space { draft.puffs } else { 0 })
}

// The route lists drafts that lead from `start` to the sheltered side, and are all below their
// quotas.
spec fn has_room(drafts: [Draft], start: Int, route: [Int]) -> Bool {
  first = route.first() else return start == sheltered_side
  draft = drafts.get(first) else return false
  draft.from == start and draft.puffs < draft.quota and has_room(drafts, draft.to, route[1..])
}

spec fn is_full(drafts: [Draft], start: Int) -> Bool {
  every route: List<Int> { not has_room(drafts, start, route) }
}

// The draft along each of the house's links, while these windows and doors are open.
pub fn flow(house: Plan, windows: Subset, doors: Subset) -> List<Draft> {
  claim result.size == house.links.size
  claim every index, link in house.links { follows(result[index], link) }

  // The air that enters each room balances the air that leaves it.
  claim every space in first_indoor_space..house.spaces.size {
    entering(result, space) == leaving(result, space)
  }

  // Nothing gets through a shut window or a shut corridor door.
  claim every index, link in house.links {
    match link.gap {
      :door(door) => doors.has(door) or result[index].puffs == 0
      :window(bedroom) => windows.has(bedroom) or result[index].puffs == 0
      else => true
    }
  }

  // Air never comes in on the sheltered side, or goes out on the windy side.
  claim every draft in result {
    draft.puffs == 0
      or (draft.puffs > 0 and draft.from != sheltered_side and draft.to != windy_side)
  }

  // Air doesn't stand still where the pressures call for it. Every way through the house has a
  // draft that has met its quota.
  claim leaving(result, windy_side) == most_puffs or is_full(result, windy_side)

  var drafts = set_quotas(house, windows, doors)
  _ = carry(edit drafts, windy_side, most_puffs)
  drafts
}

fn set_quotas(house: Plan, windows: Subset, doors: Subset) -> List<Draft> {
  claim result.size == house.links.size
  claim every index, link in house.links { follows(result[index], link) }
  claim every index, draft in result {
    draft.puffs == 0
      and (draft.quota == 0
        or (is_open(house.links[index].gap, windows, doors) and draft.to != windy_side))
  }

  pressures = pressure.solve(house, widths_of(house, windows, doors))
  house.links.map(link => {
    drop = pressures[link.from] - pressures[link.to]
    (from, to) = if drop >= 0.0 { (link.from, link.to) } else { (link.to, link.from) }
    quota = (drop.abs() * width(link.gap) * F64(one_window)).round().to_int_clamped(0, most_puffs)
    can_pass = is_open(link.gap, windows, doors) and to != windy_side
    Draft { from, to, quota: if can_pass { quota } else { 0 } }
  })
}

pub fn widths_of(house: Plan, windows: Subset, doors: Subset) -> List<F64> {
  house.links.map(link => if is_open(link.gap, windows, doors) { width(link.gap) } else { 0.0 })
}

// Quotas that have been rounded don't quite balance. So this carries up to `offered` puffs from
// `start`, and counts only those that get all the way to the sheltered side. It returns how many
// did.
fn carry(edit drafts: List<Draft>, start: Int, offered: Int) -> Int {
  require offered >= 0
  claim 0 <= result <= offered
  claim result == offered or is_full(drafts, start)
  claim only_filled(old drafts, drafts)
  claim every space: Int {
    space == sheltered_side
      or surplus(drafts, space)
        == surplus(old drafts, space) - (if space == start { result } else { 0 })
  }

  if start == sheltered_side { return offered }
  var carried = 0
  for index in 0..drafts.size {
    // Air is only ever added, so a way out that's full stays full.
    invariant only_filled(old drafts, drafts)
    invariant carried == offered or every done in 0..index { is_spent(drafts, start, done) }

    if drafts[index].from != start { continue }
    room = min(offered - carried, drafts[index].quota - drafts[index].puffs)
    if room <= 0 { continue }
    next = drafts[index].to
    spec before = drafts
    passed = carry(edit drafts, next, room)
    spec between = drafts
    drafts[index].puffs += passed
    proof stays_full(before, drafts)
    proof stays_full(between, drafts)
    carried += passed
  }

  carried
}

// No more air can get out from `start` by way of this draft.
spec fn is_spent(drafts: [Draft], start: Int, index: Int) -> Bool {
  draft = drafts[index]
  draft.from != start or draft.puffs >= draft.quota or is_full(drafts, draft.to)
}

proof fn stays_full(earlier: [Draft], later: [Draft]) {
  require only_added(earlier, later)
  claim every space: Int { not is_full(earlier, space) or is_full(later, space) }

  prove every space: Int {
    every route: List<Int> {
      not has_room(later, space, route) or has_room(earlier, space, route)
    }
  } by {
    had_room(earlier, later, space, route)
  }
}

proof fn had_room(earlier: [Draft], later: [Draft], start: Int, route: [Int]) {
  require only_added(earlier, later)
  claim if has_room(later, start, route) { has_room(earlier, start, route) }

  if route.first() is some(first) and later.get(first) is some(draft) {
    had_room(earlier, later, draft.to, route[1..])
  }
}

spec fn only_added(earlier: [Draft], later: [Draft]) -> Bool {
  later.size == earlier.size and every index, was in earlier {
    now = later[index]
    now.from == was.from and now.to == was.to and now.quota == was.quota and now.puffs >= was.puffs
  }
}

spec fn surplus(drafts: [Draft], space: Int) -> Int {
  entering(drafts, space) - leaving(drafts, space)
}

// Nothing has changed, except that air was added to drafts that may carry it.
spec fn only_filled(earlier: [Draft], later: [Draft]) -> Bool {
  later.size == earlier.size and every index, was in earlier {
    now = later[index]
    now.from == was.from
      and now.to == was.to
      and now.quota == was.quota
      and now.puffs >= was.puffs
      and (now.puffs == was.puffs or (was.puffs < was.quota and was.from != sheltered_side))
  }
}
