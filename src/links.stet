// One kind of link between terms, such as "broader", and the loops that those links form.
part link_lemmas

import graph
import ./terms { TermId }

// Terms share a level if each leads to the other. So a link never goes up a level, and it stays on
// its level only inside a loop.
pub type Links {
  pub readonly targets: List<List<TermId>>,
  pub readonly levels: List<u32>,
  loops_by_level: Map<u32, List<TermId>>,
}
  claim @levels.size == @targets.size
  claim every from, row in @targets {
    every to in row { to < @levels.size and @levels[to] <= @levels[from] }
  }

pub fn Links.new(take targets: List<List<TermId>>) -> Links {
  claim result.targets == old targets

  network = graph.Graph.of(targets, (edges, row) => for to in row { edges.add(to) })
  components = network.strongly_connected_components()
  levels = components.labels

  // The library doesn't prove its numbering, and the claims about loops rest on it.
  for from, row in targets {
    if not row.all(to => to < levels.size and levels[to] <= levels[from]) {
      panic("a component is numbered after those that it leads to")
    }
  }

  var loops_by_level = Map<u32, List<TermId>>()
  for id in 0..targets.size {
    if network.is_on_cycle(components, id) { loops_by_level.get_or_insert(levels[id], []).push(id) }
  }

  Links { targets, levels, loops_by_level }
}

// Whether `to` is `from`, or is at most `steps` links on from it.
pub spec fn Links.leads_to(self, from: Int, to: Int, steps: Int) -> Bool {
  decreases steps

  from == to
    or (steps > 0
      and 0 <= from < @targets.size
      and any next in @targets[from] { @leads_to(next, to, steps - 1) })
}

pub spec data Steps { count: Int }

// Whether `to` is `from`, or is any number of links on from it.
pub spec fn Links.reaches(self, from: Int, to: Int) -> Bool {
  any steps: Steps { @leads_to(from, to, steps.count) }
}

// Whether one of this term's links leads back to it.
pub spec fn Links.leads_back(self, id: Int) -> Bool {
  0 <= id < @targets.size and any next in @targets[id] { @reaches(next, id) }
}

pub fn Links.is_on_loop(self, id: TermId) -> Bool {
  require id < @targets.size
  claim if @leads_back(id) { result }  // No loop is missed.

  prove every next in @targets[id] {
    every steps: Steps {
      if @leads_to(next, id, steps.count) { @levels[id] <= @levels[next] }
    }
  } by {
    levels_never_rise(self, next, id, steps.count)
  }

  @targets[id].any(next => @levels[next] == @levels[id])
}

// Returns the first term of each loop. Loops that share a term count as one.
pub fn Links.loop_starts(self) -> List<TermId> { @loops_by_level.map((_, members) => members[0]) }

// Returns every term of the loop that this one is on, in the vocabulary's order.
pub fn Links.loop_members(self, id: TermId) -> [TermId] {
  @loops_by_level.get(@levels[id]) else panic("the term is on a loop")
}

// Returns this term and the others of its loop, if it's on one. Unlike `loop_members`, it follows
// the links to each, so that a proof needn't take the library's word that they lead there.
pub fn Links.reached_on_loop(self, id: TermId) -> Set<TermId> {
  require id < @targets.size
  claim every term in result { @reaches(id, term) }

  var reached = Set.of([id]), waiting: List<TermId> = [id]
  while waiting.pop() is some(term) {
    invariant every other in waiting { other < @targets.size and @reaches(id, other) }

    for next in @targets[term] {
      invariant every other in reached { @reaches(id, other) }
      invariant every other in waiting { other < @targets.size and @reaches(id, other) }

      proof reaches_further(self, id, term, next)
      if @levels[next] == @levels[id] and reached.add(next) { waiting.push(next) }
    }
  }

  reached
}

// Returns walks that together take each link of this term's loop once. A simple ring is one walk,
// which ends where it began.
pub fn Links.loop_walks(self, id: TermId) -> List<List<TermId>> {
  members = @loop_members(id)
  var unwalked = Map.of(members, member => {
    (member, @targets[member].filter(next => @levels[next] == @levels[id]).reversed())
  })

  var walks = List<List<TermId>>()
  for start in members {
    while not unwalked[start].is_empty() {
      var walk: List<TermId> = [start], at = start
      while unwalked[at].pop() is some(next) {
        walk.push(next)
        at = next
      }

      walks.push(walk)
    }
  }

  walks
}

// The same links, ready to be followed backward. Links doesn't keep these, since few need them.
pub type Backlinks { pub readonly links: read Links, sources: List<List<TermId>> }
  claim is_reverse(@sources, @links.targets)

pub fn Backlinks.new(links: Links) -> Backlinks {
  claim identical(result.links, links)

  Backlinks { links, sources: reverse_links(links.targets) }
}

spec fn is_reverse(sources: [List<TermId>], targets: [List<TermId>]) -> Bool {
  sources.size == targets.size and every to, row in sources {
    every from: TermId {
      row.has(from) == (from < targets.size and targets[from].has(to))
    }
  }
}

fn reverse_links(targets: [List<TermId>]) -> List<List<TermId>> {
  claim is_reverse(result, targets)

  var sources = List.filled(targets.size, List<TermId>())
  for from, row in targets {
    for at, to in row {
      invariant every id, found in sources {
        every other: TermId {
          found.has(other)
            == ((other < from and targets[other].has(id)) or (other == from and row[..at].has(id)))
        }
      }

      sources[to].push(from)
    }
  }

  sources
}

// Returns `end`, and every term that leads to it.
pub fn Backlinks.leading_to(self, end: TermId) -> List<TermId> {
  require end < @sources.size
  claim every term in result { @links.reaches(term, end) }
  claim every term: TermId {
    if @links.reaches(term, end) { result.has(term) }
  }

  // This is graph.reachable written out, since that one's claims aren't proved for a TermId.
  var found: List<TermId> = [end], seen = Set.of([end]), done = 0
  prove @links.leads_to(end, end, 0)
  while done < found.size {
    invariant 0 <= done <= found.size
      and found.has(end)
      and every term: TermId { seen.has(term) == found.has(term) }
    invariant every term in found { term < @sources.size and @links.reaches(term, end) }

    invariant every term in found[..done] {
      every earlier in @sources[term] { seen.has(earlier) }
    }

    target = found[done]
    for at, source in @sources[target] {
      invariant done < found.size
        and found[done] == target
        and found.has(end)
        and every term: TermId { seen.has(term) == found.has(term) }
      invariant every term in found { term < @sources.size and @links.reaches(term, end) }

      invariant every term in found[..done] {
        every earlier in @sources[term] { seen.has(earlier) }
      }

      invariant every earlier in @sources[target][..at] { seen.has(earlier) }

      proof reaches_from_earlier(@links, source, target, end)
      if seen.add(source) { found.push(source) }
    }

    done += 1
  }

  prove every term: TermId, steps: Steps {
    if @links.leads_to(term, end, steps.count) { found.has(term) }
  } by {
    start_is_found(self, end, found, term, steps.count)
  }

  found
}
