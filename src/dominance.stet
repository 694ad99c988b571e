// One node *dominates* another if every way from the entry to that other passes through it. The
// graph library finds dominators, but isn't proved to. A false one could cancel work that's needed,
// so its answer is checked here, in linear time.
import graph { Graph }

// A source and a target.
pub type Edge = (Int, Int)

// Each node that the entry leads to has a place in a row, just after the nodes that it dominates.
pub type Dominance {
  places: List<Size?>,
  // For each place, where the nodes that it dominates begin.
  starts: List<Size>,
}

// A node dominates itself. This is false unless the entry leads to both.
pub fn Dominance.dominates(self, above: Int, below: Int) -> Bool {
  @places.get(above) is some(some(end))
    and @places.get(below) is some(some(place))
    and @starts.get(end) is some(start)
    and start <= place <= end
}

// A node's place is after those of the nodes that it dominates.
pub fn Dominance.place(self, node: Size) -> Size? { @places[node] }

// Takes a value for each node, and returns the least of those of each node's dominators.
pub fn Dominance.least_above(self, values: [Size]) -> List<Size> {
  var row = List<Size>.filled(@starts.size, 0)
  for node, place in @places {
    if place is some(at) { row[at] = node }
  }

  var least = copy values, path = List<Size>()
  for node in reverse row {
    while path.last() is some(above) and not @dominates(above, node) { _ = path.pop() }
    if path.last() is some(parent) { least[node] = min(least[node], least[parent]) }
    path.push(node)
  }

  least
}

// Whatever is above the target is at or above the source.
pub spec fn Dominance.holds_along(self, source: Int, target: Int) -> Bool {
  if @dominates(source, source) {
    @dominates(target, target) and every above: Int {
      if @dominates(above, target) { above == target or @dominates(above, source) }
    }
  }
}

// There's no way around a dominator, by starting below it or by following an edge.
pub spec fn Dominance.holds_for(self, edges: [Edge], entry: Int) -> Bool {
  @dominates(entry, entry)
    and (every above: Int { not @dominates(above, entry) or above == entry })
    and every edge in edges { @holds_along(edge.0, edge.1) }
}

// `links` is the graph of `edges`.
pub fn Dominance.of(links: Graph, edges: [Edge], entry: Size) -> Dominance {
  claim result.holds_for(edges, entry)

  found = links.dominators(entry)
  row = found.tree.postorder([entry]).map(node => Size(node))
  parents = List<Size?>.filled_by(links.node_count, node => found.immediate_dominator(node))
  checked(row, parents, edges, entry) else panic("the graph library found a false dominator")
}

// Takes a tree as its nodes in postorder, and each node's parent. Returns none if an edge leads out
// of the tree, or around one of its nodes to another below that.
fn checked(row: [Size], parents: [Size?], edges: [Edge], entry: Size) -> Dominance? {
  claim if result is some(dominance) { dominance.holds_for(edges, entry) }

  var places = List<Size?>.filled(parents.size, none)
  for place, node in row {
    invariant every other, found in places {
      if found is some(at) { at < row.size and row[at] == other }
    }

    places[node] = place
  }

  if places[entry] is not some(last) or last != row.size - 1 { return none }
  sources = try source_spans(places, row.size, edges)
  starts = try subtree_starts(sources, (child, place) => parents[row[child]] == row[place])
  Dominance { places, starts }
}

// The first and last of the places that have an edge to some place.
data Span { first: Size, last: Size }

// Returns none if an edge leads from a node that has a place to one that doesn't.
fn source_spans(places: [Size?], count: Size, edges: [Edge]) -> List<Span>? {
  claim if result is some(spans) {
    spans.size == count and every edge in edges { is_spanned(places, spans, edge) }
  }

  var spans = List.filled(count, Span { first: count, last: 0 })
  for edge in edges {
    source = places[edge.0] else continue
    target = try places[edge.1]
    span = spans[target]
    spans[target] = Span { first: min(span.first, source), last: max(span.last, source) }
  }

  spans
}

spec fn is_spanned(places: [Size?], spans: [Span], edge: Edge) -> Bool {
  if places.get(edge.0) is some(some(source)) {
    places.get(edge.1) is some(some(target))
      and spans.get(target) is some(span)
      and span.first <= source <= span.last
  }
}

// Returns where each place's subtree begins, or none if one can be entered below its top.
fn subtree_starts(sources: [Span], is_child: fn(Size, Size) -> Bool) -> List<Size>? {
  claim if result is some(starts) { starts.size == sources.size and are_closed(sources, starts) }

  var starts = List<Size>()
  for place in 0..sources.size {
    invariant starts.size == place and are_closed(sources, starts)

    // The subtree of each child is known to be closed, so only the child itself is looked at.
    var start: Size = place, first_source: Size = place
    while start > 0 and is_child(start - 1, place) {
      invariant every inner in start..place {
        min(start, first_source) <= sources[inner].first and sources[inner].last <= place
      }

      child = start - 1
      if sources[child].last > place { return none }
      first_source = min(first_source, sources[child].first)
      start = starts[child]
    }

    if first_source < start { return none }
    starts.push(start)
  }

  starts
}

spec fn are_closed(sources: [Span], starts: [Size]) -> Bool {
  starts.size <= sources.size and every top, start in starts {
    start <= top
      and every inner in start..top { start <= sources[inner].first and sources[inner].last <= top }
  }
}
