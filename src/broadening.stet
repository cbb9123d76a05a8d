// Finds the current term that a tag can move up to, from a retired term that nothing replaces.
import ./terms { TermId }
import ./vocabulary { Vocabulary }

// `uses_loop` says that one of the broader links on the way to `term` is inside a loop.
pub data Move { term: TermId, uses_loop: Bool }

// Goes from each retired term to its only successor, or if it has none, to its only broader term.
// A split ends the way, since passing it would replace that term without the curator.
pub fn move_up(vocabulary: Vocabulary, start: TermId) -> Move? {
  require start < vocabulary.terms.size

  var at = start, uses_loop = false

  // The two kinds of link can form a circle together, though neither has a loop of its own.
  var passed = Set<TermId>()
  while passed.add(at) {
    term = vocabulary.terms[at]
    if term.status == :current { return Move { term: at, uses_loop } }
    if term.status == :missing { return none }

    is_stuck = term.successors.is_empty()
    [next] = (if is_stuck { term.broader } else { term.successors }) else return none
    if is_stuck and vocabulary.broader.is_on_loop(at) { uses_loop = true }
    at = next
  }

  none
}
