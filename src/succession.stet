// Follows a retired term to the current term that replaces it.
import ./links
import ./problems { Problem }
import ./terms { TermId }
import ./vocabulary { Vocabulary }

pub type Outcome = current(TermId) | blocked(Problem)

// Whether this term has several successors, or is replaced, however indirectly, by one that has.
pub spec fn meets_split(vocabulary: Vocabulary, start: TermId) -> Bool {
  any id, term in vocabulary.terms {
    term.successors.size > 1 and vocabulary.successors.reaches(start, id)
  }
}

// Whether `end` is a current term, and is `start` or a replacement for it, however indirect.
pub spec fn ends_at(vocabulary: Vocabulary, start: TermId, end: TermId) -> Bool {
  end < vocabulary.terms.size
    and vocabulary.terms[end].status == :current
    and vocabulary.successors.reaches(start, end)
}

// Whether replacements lead from `start` to `end` without a split, and stop short of a current
// term.
pub spec fn is_stuck_at(vocabulary: Vocabulary, start: TermId, end: TermId) -> Bool {
  end < vocabulary.terms.size
    and vocabulary.terms[end].status != :current
    and vocabulary.terms[end].successors.is_empty()
    and vocabulary.successors.reaches(start, end)
    and not meets_split(vocabulary, start)
}

// A split blocks the way even if its branches join again later.
pub fn follow(vocabulary: Vocabulary, start: TermId) -> Outcome {
  require start < vocabulary.terms.size
  claim terminates
  claim if result is :current(end) { ends_at(vocabulary, start, end) }
  claim if result is :blocked(:no_successor(end)) { is_stuck_at(vocabulary, start, end) }
  claim if meets_split(vocabulary, start) { result is :blocked(_) }

  successors = vocabulary.successors
  var at = start
  loop {
    invariant if meets_split(vocabulary, start) { meets_split(vocabulary, at) }
    decreases successors.levels[at]

    term = vocabulary.terms[at]
    if term.successors.size > 1 { return :blocked(:split(at)) }
    next = term.successors.first() else {
      return if term.status == :current { :current(at) } else { :blocked(:no_successor(at)) }
    }

    if successors.is_on_loop(at) {
      return :blocked(:successor_loop(successors.loop_members(at)[0]))
    }

    if vocabulary.terms[next].status == :missing { return :blocked(:missing_successor(at, next)) }
    proof links.reaches_further(successors, start, at, next)
    at = next
  }
}
