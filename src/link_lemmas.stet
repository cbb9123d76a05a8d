// Facts about chains of links, for proofs.
part of links

pub proof fn reaches_further(links: Links, from: Int, to: Int, next: TermId) {
  require links.reaches(from, to), 0 <= to < links.targets.size, links.targets[to].has(next)
  claim links.reaches(from, next)

  prove links.leads_to(next, next, 0)

  reaches_in(links, to, next, Steps { count: 1 })
  reaches_through(links, from, to, next)
}

pub proof fn reaches_from_earlier(links: Links, earlier: TermId, from: TermId, to: Int) {
  require earlier < links.targets.size, links.targets[earlier].has(from), links.reaches(from, to)
  claim links.reaches(earlier, to)

  prove links.leads_to(from, from, 0)

  reaches_in(links, earlier, from, Steps { count: 1 })
  reaches_through(links, earlier, from, to)
}

pub proof fn reaches_through(links: Links, from: Int, via: Int, to: Int) {
  require links.reaches(from, via), links.reaches(via, to)
  claim links.reaches(from, to)

  prove every first: Steps, second: Steps {
    if links.leads_to(from, via, first.count) and links.leads_to(via, to, second.count) {
      links.reaches(from, to)
    }
  } by {
    join_chains(links, from, via, to, first.count, second)
  }
}

proof fn join_chains(links: Links, from: Int, via: Int, to: Int, first: Int, second: Steps) {
  require links.leads_to(from, via, first), links.leads_to(via, to, second.count)
  claim links.reaches(from, to)
  decreases first

  if from == via { return }
  if links.targets[from].first_where(next => links.leads_to(next, via, first - 1)) is some(next) {
    join_chains(links, next, via, to, first - 1, second)
    prove every rest: Steps {
      if links.leads_to(next, to, rest.count) { links.reaches(from, to) }
    } by {
      reaches_in(links, from, to, Steps { count: max(rest.count, 0) + 1 })
    }
  }
}

pub proof fn reaches_by_more_links(fewer: Links, more: Links, from: Int, to: Int) {
  require is_subset(fewer, more), fewer.reaches(from, to)
  claim more.reaches(from, to)

  prove every steps: Steps {
    if fewer.leads_to(from, to, steps.count) { more.leads_to(from, to, steps.count) }
  } by {
    leads_by_more_links(fewer, more, from, to, steps.count)
  }
}

pub spec fn is_subset(fewer: Links, more: Links) -> Bool {
  fewer.targets.size == more.targets.size and every from, row in fewer.targets {
    every to in row { more.targets[from].has(to) }
  }
}

proof fn leads_by_more_links(fewer: Links, more: Links, from: Int, to: Int, steps: Int) {
  require is_subset(fewer, more), fewer.leads_to(from, to, steps)
  claim more.leads_to(from, to, steps)
  decreases steps

  if from == to { return }
  if fewer.targets[from].first_where(next => fewer.leads_to(next, to, steps - 1)) is some(next) {
    leads_by_more_links(fewer, more, next, to, steps - 1)
  }
}

proof fn reaches_in(links: Links, from: Int, to: Int, steps: Steps) {
  require links.leads_to(from, to, steps.count)
  claim links.reaches(from, to)
}

proof fn levels_never_rise(links: Links, from: Int, to: Int, steps: Int) {
  require 0 <= from < links.targets.size, links.leads_to(from, to, steps)
  claim 0 <= to < links.targets.size and links.levels[to] <= links.levels[from]
  decreases steps

  if from == to { return }
  if links.targets[from].first_where(next => links.leads_to(next, to, steps - 1)) is some(next) {
    levels_never_rise(links, next, to, steps - 1)
  }
}

proof fn start_is_found(back: Backlinks, end: TermId, found: [TermId], start: TermId, steps: Int) {
  require found.has(end), back.links.leads_to(start, end, steps)
  require every target in found {
    target < back.sources.size and every source in back.sources[target] { found.has(source) }
  }

  claim found.has(start)
  decreases steps

  links = back.links
  if start == end { return }
  if links.targets[start].first_where(next => links.leads_to(next, end, steps - 1)) is some(next) {
    start_is_found(back, end, found, next, steps - 1)
  }
}
