// Breadth-first search over numbered pages. The proofs rest on three local facts, which are in
// `is_shortest`, and `Search.depth` says what they mean for whole walks.
import graph { Graph }

// A depth is less than the number of pages. The bound shows a proof that its walk fits in a list.
type Depth = Int where 0 <= it < 1 << 32

// The fewest steps that reach a page from a start, and the page before it on one such walk.
data Reach { depth: Depth, previous: Size }

// `steps` has, for each page, the pages that are one step on from it.
pub type Search {
  pub readonly steps: List<List<Size>>,
  pub readonly is_start: List<Bool>,
  found: List<Reach?>,
}
  claim @found.size == @steps.size, @is_start.size == @steps.size, stays_in_range(@steps)
  claim is_shortest(@steps, @is_start, @found)

pub spec fn stays_in_range(steps: [List<Size>]) -> Bool {
  every from in 0..steps.size {
    every to in steps[from] { to < steps.size }
  }
}

// Whether `walk` begins at a start, and goes a step at a time to `page`.
pub spec fn Search.is_walk(self, page: Int, walk: [Size]) -> Bool {
  walk.size > 0
    and (every at in 0..walk.size { walk[at] < @steps.size })
    and @is_start[walk[0]]
    and walk[walk.size - 1] == page
    and every at in 1..walk.size { @steps[walk[at - 1]].has(walk[at]) }
}

pub fn Search.new(take steps: List<List<Size>>, take is_start: List<Bool>) -> Search {
  proved require is_start.size == steps.size, stays_in_range(steps)
  claim result.steps == steps, result.is_start == is_start

  var found = List<Reach?>(), layer = List<Size>()
  for page, starts_here in is_start {
    invariant every at in 0..page {
      if is_start[at] { is_within(found[at], 0) and layer.has(at) } else { found[at] is none }
    }

    if starts_here { layer.push(page) }
    found.push(if starts_here { Reach { depth: 0, previous: page } } else { none })
  }

  var depth: Depth = 0
  while not layer.is_empty() {
    invariant every page in layer {
      page < steps.size and found[page] is some(reach) and reach.depth == depth
    }

    invariant every page in 0..steps.size { found[page] is none or is_within(found[page], depth) }
    invariant every page in 0..steps.size { not is_start[page] or is_within(found[page], 0) }
    invariant every page in 0..steps.size { is_explained(steps, is_start, found, page) }
    invariant every page in 0..steps.size { layer.has(page) or has_no_shortcut(steps, found, page) }

    depth += 1
    layer = next_layer(steps, layer, depth, edit found)
  }

  Search { steps, is_start, found }
}

// The number of steps in a shortest walk to `page`, or none if there's no walk.
pub fn Search.depth(self, page: Size) -> Size? {
  require page < @steps.size
  claim every walk: List<Size> {
    if @is_walk(page, walk) { result is some(depth) and depth < walk.size }
  } by {
    no_walk_is_shorter(self, page, walk)
  }

  @found[page]?.depth
}

// One of the shortest walks to `page`.
pub fn Search.walk(self, page: Size) -> List<Size>? {
  require page < @steps.size
  claim (result is none) == (@depth(page) is none)
  claim if result is some(walk) { @is_walk(page, walk) and @depth(page) == walk.size - 1 }

  depth = try @depth(page)
  var walk = List.filled(depth + 1, page)
  for at in reverse 0..depth {
    invariant @found[walk[at]] is some(reach) and reach.depth == at
    invariant every later in at + 1..=depth { @steps[walk[later - 1]].has(walk[later]) }

    walk[at] = @found[walk[at + 1]]?.previous else panic("each page of a walk was reached")
  }

  walk
}

// The steps, in the form that the graph library takes.
pub fn Search.graph(self) -> Graph {
  Graph.of(@steps, (graph, onward) => {
    for next in onward { graph.add(next) }
  })
}

// Marks the pages that are one step on from `layer` and weren't reached yet, and returns them.
fn next_layer(
  steps: [List<Size>],
  layer: [Size],
  depth: Depth,
  edit found: List<Reach?>,
) -> List<Size> {
  proved require found.size == steps.size, stays_in_range(steps)
  proved require every page in layer { page < steps.size }
  claim found.size == steps.size
  claim adds_layer(steps, layer, depth, old found, found, result)
  claim every from in layer {
    every to in steps[from] { found[to] is not none }
  }

  var added = List<Size>()
  for from in layer {
    invariant adds_layer(steps, layer, depth, old found, found, added)

    for to in steps[from] {
      if found[to] is none {
        found[to] = Reach { depth, previous: from }
        added.push(to)
      }
    }
  }

  added
}

// ## Proof

spec fn is_shortest(steps: [List<Size>], is_start: [Bool], found: [Reach?]) -> Bool {
  (every page in 0..steps.size { not is_start[page] or is_within(found[page], 0) })
    and (every page in 0..steps.size { is_explained(steps, is_start, found, page) })
    and every page in 0..steps.size { has_no_shortcut(steps, found, page) }
}

spec fn is_within(found: Reach?, depth: Int) -> Bool {
  found is some(reach) and reach.depth <= depth
}

// A page that's reached is a start, or is one step on from a page that's one less deep.
spec fn is_explained(steps: [List<Size>], is_start: [Bool], found: [Reach?], page: Int) -> Bool {
  reach = found[page] else return true
  if reach.depth == 0 { return is_start[page] }

  reach.previous < steps.size
    and steps[reach.previous].has(page)
    and found[reach.previous] is some(before)
    and before.depth == reach.depth - 1
}

spec fn has_no_shortcut(steps: [List<Size>], found: [Reach?], page: Int) -> Bool {
  reach = found[page] else return true
  every to in steps[page] { is_within(found[to], reach.depth + 1) }
}

// Whether `after` is `before` with just the pages in `added` newly reached, each from `layer`.
spec fn adds_layer(
  steps: [List<Size>],
  layer: [Size],
  depth: Int,
  before: [Reach?],
  after: [Reach?],
  added: [Size],
) -> Bool {
  (every page in 0..steps.size { added.has(page) or after[page] == before[page] })
    and every page in added {
      page < steps.size
        and before[page] is none
        and after[page] is some(reach)
        and reach.depth == depth
        and layer.has(reach.previous)
        and steps[reach.previous].has(page)
    }
}

proof fn no_walk_is_shorter(search: Search, page: Int, walk: [Size]) {
  require search.is_walk(page, walk)
  claim is_within(search.found[page], walk.size - 1)

  if walk.size > 1 {
    no_walk_is_shorter(search, walk[walk.size - 2], walk[..walk.size - 1])
  }
}

test "a walk is from the nearest start, and ignores loops" {
  search = Search([[0, 1], [2], [3, 0], [], [3], [0]], [true, false, false, false, true, false])
  expect search.walk(2) == [0, 1, 2] and search.walk(3) == [4, 3] and search.walk(4) == [4]
  expect search.depth(2) == 2 and search.depth(5) is none and search.walk(5) is none
}
