// Chooses which parts to take off, and in what order, to get every target off.
//
// Ways in can share parts, so the best way to one target depends on the ways chosen for the others,
// and the problem is NP-hard. We make a quick guess, and then look for better by branch and bound.
import ./appliance { Appliance }
import ./guide { Guide, Id }

pub data Route {
  parts: List<Id>,
  is_best: Bool,  // This is false if the search stopped before it had ruled out a better route.
}

// Drilling is to be avoided, so one seized screw costs more than all the minutes in any guide.
const drilling_cost = 1_000_000

// Lifting a mark costs more than drilling out all of the 8 million screws that a guide may have,
// and all its minutes. So the best route has a marked part only if every route does.
const lifting_cost = 10_000_000 * drilling_cost

// `effort` limits the search's work. It only affects how good the route is.
pub fn best_route(
  guide: Guide,
  appliance: Appliance,
  targets: [Id],
  left_on: [Id] = [],
  effort: Int = 5_000_000,
) -> Route {
  var nodes = graph(guide, appliance, left_on)
  goals = positions_still_on(guide, appliance, targets)
  drop_shut_ways(edit nodes, goals)

  (found, is_best) = cheapest(nodes, goals, effort)
  chosen = if is_best { found } else { without_needless_lifts(found, nodes, goals, effort) }
  Route { parts: chosen.parts.map(at => guide.parts.key_at(at)), is_best }
}

// A search that was cut short may lift marks that it needn't. If so, this searches again with just
// the needed ones lifted, which shuts every way through the rest.
fn without_needless_lifts(
  take found: Sequence,
  take nodes: List<Node>,
  goals: [Int],
  effort: Int,
) -> Sequence {
  lifted = found.parts.filter(at => nodes[at].is_marked)
  if lifted.is_empty() { return found }
  needed = needed_lifts(nodes, goals, lifted)
  if needed.size == lifted.size { return found }

  for at in needed { nodes[at].is_marked = false }
  drop_shut_ways(edit nodes, goals)
  cheapest(nodes, goals, effort).0
}

// Returns the best that it finds, and whether it has ruled out any better.
fn cheapest(nodes: [Node], goals: [Int], effort: Int) -> (Sequence, Bool) {
  var search = Search {
    nodes,
    best: guess(nodes, goals),
    stages: List.filled(nodes.size, Stage.on),
    effort_left: effort,
  }

  search.explore(goals.reversed().map(at => Task.reach(at)), 0)
  (search.best, search.effort_left > 0)
}

// A part, as the search sees it.
data Node {
  work: Int,              // The cost of its minutes and its drilling.
  is_marked: Bool,        // It's to be left on.
  ways: List<List<Int>>,  // The positions of the parts that still block each of its ways.
}

fn Node.cost(self) -> Int {
  if @is_marked { @work + lifting_cost } else { @work }
}

fn graph(guide: Guide, appliance: Appliance, left_on: [Id]) -> List<Node> {
  guide.parts.map((id, part) => {
    seized = part.fasteners.keys().sum(name => appliance.tally(id, name)?.seized else 0)
    Node {
      work: part.minutes + seized * drilling_cost,
      is_marked: left_on.has(id),
      ways: part.ways.map(way => positions_still_on(guide, appliance, way.blocked_by)),
    }
  })
}

fn positions_still_on(guide: Guide, appliance: Appliance, ids: [Id]) -> List<Int> {
  ids
    .filter(id => not appliance.is_off(id))
    .map(id => guide.parts.position(id) else panic("a blocker or a target is in the guide"))
}

// Drops each way that can't be cleared without a marked part, unless a goal needs one.
// Otherwise the search could spend all its effort on the choices in front of such a part.
fn drop_shut_ways(edit nodes: List<Node>, goals: [Int]) {
  if not nodes.any(node => node.is_marked) { return }
  can_come_off = Reach(nodes).can_come_off(lifted: [])
  if not goals.all(goal => can_come_off[goal]) { return }
  for edit node in nodes {
    node.ways.retain(way => way.all(blocker => can_come_off[blocker]))
  }
}

// Leaves on each of the lifted parts in turn, if the goals can do without it. One that they need
// then is still needed once more are left on.
fn needed_lifts(nodes: [Node], goals: [Int], lifted: [Int]) -> List<Int> {
  reach = Reach(nodes)
  var needed = copy lifted
  for part in lifted {
    others = needed.filter(at => at != part)
    can_come_off = reach.can_come_off(others)
    if goals.all(goal => can_come_off[goal]) { needed = others }
  }

  needed
}

// The graph turned round, so that finding all that can come off looks at each blocker just once.
type Reach {
  is_marked: List<Bool>,
  ways: List<WayIn> = [],
  ways_behind: List<List<Int>>,  // For each part, the positions in `ways` of those that it blocks.
}

data WayIn { part: Int, blocker_count: Int }

fn Reach.new(nodes: [Node]) -> Reach {
  var reach = Reach {
    is_marked: nodes.map(node => node.is_marked),
    ways_behind: List.filled(nodes.size, List<Int>()),
  }

  for part, node in nodes {
    for way in node.ways {
      for blocker in way { reach.ways_behind[blocker].push(reach.ways.size) }
      reach.ways.push(WayIn { part, blocker_count: way.size })
    }
  }

  reach
}

// Whether each part can come off, while every marked part but those in `lifted` stays on.
fn Reach.can_come_off(self, lifted: [Int]) -> List<Bool> {
  var stays_on = copy @is_marked, ways = copy @ways, is_off = List.filled(@is_marked.size, false)
  for at in lifted { stays_on[at] = false }

  var exposed = ways.filter(way => way.blocker_count == 0).map(way => way.part)
  while exposed.pop() is some(part) {
    if is_off[part] or stays_on[part] { continue }
    is_off[part] = true
    for at in @ways_behind[part] {
      ways[at].blocker_count -= 1
      if ways[at].blocker_count == 0 { exposed.push(ways[at].part) }
    }
  }

  is_off
}

// Finds a route to each part in turn, cheapest first, by joining the routes to its blockers.
fn guess(nodes: [Node], goals: [Int]) -> Sequence {
  var settled = Map<Int, Sequence>(), offers = Map<Int, Sequence>()
  for at, node in nodes {
    if node.ways.any(way => way.is_empty()) { offers[at] = priced(nodes, [at]) }
  }

  while not goals.all(goal => settled.has(goal)) {
    nearest = offers.keys().min_by(at => offers[at].cost)
      else panic("a published guide's parts can all be reached")
    settled[nearest] = offers[nearest]
    offers.swap_remove(nearest)

    for at, node in nodes {
      if settled.has(at) { continue }
      for way in node.ways {
        if not (way.has(nearest) and way.all(blocker => settled.has(blocker))) { continue }
        offer = priced(nodes, joined(settled, way) + [at])
        if not offers.has(at) or offer.cost < offers[at].cost { offers[at] = offer }
      }
    }
  }

  priced(nodes, joined(settled, goals))
}

// Parts in an order in which they can come off.
data Sequence { parts: List<Int>, cost: Int }

fn priced(nodes: [Node], take parts: List<Int>) -> Sequence {
  Sequence { cost: parts.sum(at => nodes[at].cost()), parts }
}

fn joined(routes: Map<Int, Sequence>, ends: [Int]) -> List<Int> {
  var parts = Set<Int>()
  for end in ends { parts.extend(routes[end].parts) }
  parts.into_list()
}

type Task = reach(Int) | take_off(Int)

// How far the search has got with a part. It's `waiting` while the route clears the way to it.
type Stage = on | waiting | off

type Search {
  nodes: [Node],
  stages: List<Stage>,
  order: List<Int> = [],
  best: Sequence,
  effort_left: Int,
}

// Tries each way of doing `tasks`, last first, and then puts the stages and the order back.
// allow(may-not-terminate): Each level makes one more part wait, and a guide has at most 500.
fn Search.explore(edit self, take tasks: List<Task>, cost: Int) {
  order_size = @order.size
  match @next_to_reach(edit tasks) {
    some(at) => @try_ways(at, tasks, cost + @nodes[at].cost())
    none => @best = Sequence { parts: @order, cost }
  }

  for at in @order.split_off(order_size) { @stages[at] = :waiting }
}

// Does the tasks that involve no choice, up to the next part that needs a way in.
fn Search.next_to_reach(edit self, edit tasks: List<Task>) -> Int? {
  while tasks.pop() is some(task) {
    match task {
      :reach(at) => if @stages[at] is not :off { return at }
      :take_off(at) => {
        @stages[at] = :off
        @order.push(at)
      }
    }
  }

  none
}

fn Search.try_ways(edit self, at: Int, tasks: [Task], cost: Int) {
  if @stages[at] is :waiting { return }  // It would have to come off to get at itself.

  // If the route has cleared a way already, no other can be better.
  ways = @nodes[at].ways
  cleared = ways.find_where(way => way.all(blocker => @stages[blocker] is :off))
  @stages[at] = :waiting
  for index, way in ways {
    if cost >= @best.cost or @effort_left <= 0 { break }
    if cleared is not none and cleared != index { continue }
    @effort_left -= 1 + tasks.size + way.size
    @explore(tasks + [Task.take_off(at)] + way.reversed().map(blocker => Task.reach(blocker)), cost)
  }

  @stages[at] = :on
}
