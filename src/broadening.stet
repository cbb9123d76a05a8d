// Finds the current term that a tag can move up to, from a retired term that nothing replaces.
import ./links { Steps }
import ./terms { TermId }
import ./vocabulary { Vocabulary }

// `uses_loop` says that one of the broader links on the way to `term` is inside a loop.
pub data Move { term: TermId, uses_loop: Bool }

// Whether `to` is a retired term's only successor, or the only broader term of one that has none.
// Unless `may_loop`, that broader link isn't inside a loop.
pub spec fn is_step(vocabulary: Vocabulary, from: TermId, to: TermId, may_loop: Bool) -> Bool {
  term = vocabulary.terms.get(from) else return false
  term.status == :retired
    and if term.successors.is_empty() {
      term.broader == [to] and (may_loop or not vocabulary.broader.leads_back(from))
    } else {
      term.successors == [to]
    }
}

pub spec fn rises_in(
  vocabulary: Vocabulary,
  from: TermId,
  to: TermId,
  may_loop: Bool,
  steps: Int,
) -> Bool {
  decreases steps

  if steps <= 0 { return from == to }
  any via in 0..vocabulary.terms.size {
    is_step(vocabulary, via, to, may_loop) and rises_in(vocabulary, from, via, may_loop, steps - 1)
  }
}

// Whether any number of those steps lead to `to`, which is a current term.
pub spec fn rises_to(vocabulary: Vocabulary, from: TermId, to: TermId, may_loop: Bool) -> Bool {
  to < vocabulary.terms.size
    and vocabulary.terms[to].status == :current
    and any steps: Steps { rises_in(vocabulary, from, to, may_loop, steps.count) }
}

// Goes from each retired term to its only successor, or if it has none, to its only broader term.
// A split ends the way, since passing it would replace that term without the curator.
pub fn move_up(vocabulary: Vocabulary, start: TermId) -> Move? {
  require start < vocabulary.terms.size
  claim terminates
  claim if result is some(up) { rises_to(vocabulary, start, up.term, may_loop: true) }
  claim if result is some(up) and not up.uses_loop {
    rises_to(vocabulary, start, up.term, may_loop: false)
  }

  var at = start, uses_loop = false

  // The two kinds of link can form a circle together, though neither has a loop of its own.
  var passed = Set<TermId>()
  while not passed.has(at) {
    invariant rises_in(vocabulary, start, at, may_loop: true, steps: passed.size)
    invariant uses_loop or rises_in(vocabulary, start, at, may_loop: false, steps: passed.size)
    decreases vocabulary.terms.size - passed.size

    proof pigeonhole_in_range(passed.keys(), id => id, 0, vocabulary.terms.size)
    term = vocabulary.terms[at]
    if term.status == :current { return Move { term: at, uses_loop } }
    if term.status == :missing { return none }

    is_stuck = term.successors.is_empty()
    [next] = (if is_stuck { term.broader } else { term.successors }) else return none
    if is_stuck and vocabulary.broader.is_on_loop(at) { uses_loop = true }
    passed.add(at)
    at = next
  }

  none
}
