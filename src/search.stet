// Chooses which parts to take off, and in what order, to get every target off.
//
// Ways in can share parts, so the best way to one target depends on the ways chosen for the others,
// and the problem is NP-hard. We make a quick guess, and then look for better by branch and bound.
import ./appliance { Appliance }
import ./guide { Guide, Id }

pub data Route {
  parts: List<Id>,
  is_best: Bool,  // This is false if the search stopped before it had ruled out a better route.
}

// Drilling is to be avoided, so one seized screw costs more than all the minutes in any guide.
const drilling_cost = 1_000_000

// A part that's to be left on costs more than drilling out all of the 8 million screws that a guide
// may have, and all its minutes. So a route has one only if every route does.
const left_on_cost = 10_000_000 * drilling_cost

// `effort` limits the search's work. It only affects how good the route is.
pub fn best_route(
  guide: Guide,
  appliance: Appliance,
  targets: [Id],
  left_on: [Id] = [],
  effort: Int = 5_000_000,
) -> Route {
  var nodes = graph(guide, appliance, left_on)
  goals = positions_still_on(guide, appliance, targets)
  if not left_on.is_empty() { drop_shut_ways(edit nodes, goals) }

  var search = Search {
    nodes,
    best: guess(nodes, goals),
    marks: List.filled(nodes.size, Mark.on),
    effort_left: effort,
  }

  search.explore(goals.reversed().map(at => Task.reach(at)), 0)

  Route {
    parts: search.best.parts.map(at => guide.parts.key_at(at)),
    is_best: search.effort_left > 0,
  }
}

// A part, with the positions of the parts that still block each of its ways.
data Node { cost: Int, ways: List<List<Int>> }

fn graph(guide: Guide, appliance: Appliance, left_on: [Id]) -> List<Node> {
  guide.parts.map((id, part) => {
    seized = part.fasteners.keys().sum(name => appliance.tally(id, name)?.seized else 0)
    Node {
      cost: part.minutes
        + seized * drilling_cost
        + (if left_on.has(id) { left_on_cost } else { 0 }),
      ways: part.ways.map(way => positions_still_on(guide, appliance, way.blocked_by)),
    }
  })
}

fn positions_still_on(guide: Guide, appliance: Appliance, ids: [Id]) -> List<Int> {
  ids
    .filter(id => not appliance.is_off(id))
    .map(id => guide.parts.position(id) else panic("a blocker or a target is in the guide"))
}

// Drops each way that can't be cleared without a part that's to be left on, unless a goal needs
// one. Otherwise the search could spend all its effort on the choices in front of such a part.
fn drop_shut_ways(edit nodes: List<Node>, goals: [Int]) {
  var can_come_off = List.filled(nodes.size, false), has_grown = true
  while has_grown {
    has_grown = false
    for at, node in nodes {
      if can_come_off[at] or node.cost >= left_on_cost { continue }
      if node.ways.any(way => way.all(blocker => can_come_off[blocker])) {
        can_come_off[at] = true
        has_grown = true
      }
    }
  }

  if not goals.all(goal => can_come_off[goal]) { return }
  for edit node in nodes {
    node.ways.retain(way => way.all(blocker => can_come_off[blocker]))
  }
}

// Finds a route to each part in turn, cheapest first, by joining the routes to its blockers.
fn guess(nodes: [Node], goals: [Int]) -> Sequence {
  var settled = Map<Int, Sequence>(), offers = Map<Int, Sequence>()
  for at, node in nodes {
    if node.ways.any(way => way.is_empty()) { offers[at] = priced(nodes, [at]) }
  }

  while not goals.all(goal => settled.has(goal)) {
    nearest = offers.keys().min_by(at => offers[at].cost)
      else panic("a published guide's parts can all be reached")
    settled[nearest] = offers[nearest]
    offers.swap_remove(nearest)

    for at, node in nodes {
      if settled.has(at) { continue }
      for way in node.ways {
        if not (way.has(nearest) and way.all(blocker => settled.has(blocker))) { continue }
        offer = priced(nodes, joined(settled, way) + [at])
        if not offers.has(at) or offer.cost < offers[at].cost { offers[at] = offer }
      }
    }
  }

  priced(nodes, joined(settled, goals))
}

// Parts in an order in which they can come off.
data Sequence { parts: List<Int>, cost: Int }

fn priced(nodes: [Node], take parts: List<Int>) -> Sequence {
  Sequence { cost: parts.sum(at => nodes[at].cost), parts }
}

fn joined(routes: Map<Int, Sequence>, ends: [Int]) -> List<Int> {
  var parts = Set<Int>()
  for end in ends { parts.extend(routes[end].parts) }
  parts.into_list()
}

type Task = reach(Int) | take_off(Int)

// A part is `waiting` while the route clears the way to it.
type Mark = on | waiting | off

type Search {
  nodes: [Node],
  marks: List<Mark>,
  order: List<Int> = [],
  best: Sequence,
  effort_left: Int,
}

// Tries each way of doing `tasks`, last first, and then puts the marks and the order back.
// allow(may-not-terminate): Each level marks one more part, and a guide has at most 500.
fn Search.explore(edit self, take tasks: List<Task>, cost: Int) {
  order_size = @order.size
  match @next_to_reach(edit tasks) {
    some(at) => @try_ways(at, tasks, cost + @nodes[at].cost)
    none => @best = Sequence { parts: @order, cost }
  }

  for at in @order.split_off(order_size) { @marks[at] = :waiting }
}

// Does the tasks that involve no choice, up to the next part that needs a way in.
fn Search.next_to_reach(edit self, edit tasks: List<Task>) -> Int? {
  while tasks.pop() is some(task) {
    match task {
      :reach(at) => if @marks[at] is not :off { return at }
      :take_off(at) => {
        @marks[at] = :off
        @order.push(at)
      }
    }
  }

  none
}

fn Search.try_ways(edit self, at: Int, tasks: [Task], cost: Int) {
  if @marks[at] is :waiting { return }  // It would have to come off to get at itself.

  // If the route has cleared a way already, no other can be better.
  ways = @nodes[at].ways
  cleared = ways.find_where(way => way.all(blocker => @marks[blocker] is :off))
  @marks[at] = :waiting
  for index, way in ways {
    if cost >= @best.cost or @effort_left <= 0 { break }
    if cleared is not none and cleared != index { continue }
    @effort_left -= 1 + tasks.size + way.size
    @explore(tasks + [Task.take_off(at)] + way.reversed().map(blocker => Task.reach(blocker)), cost)
  }

  @marks[at] = :on
}
