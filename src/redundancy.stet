// Finds which of an object's terms are implied by its more specific ones.
import ./links { Links }
import ./terms { TermId }

// Maps each of the terms to one of them that implies it, and that none of the others implies. So a
// term that maps to itself has to stay. The map also has the broader terms that were passed.
pub fn most_specific(broader: Links, terms: [TermId]) -> Map<TermId, TermId> {
  require terms.all(term => term < broader.targets.size)
  claim every term in terms { result.has(term) }
  claim is_covered(broader, terms, result)

  // A narrower term has a higher level, so it's met before any term that it implies.
  var covers = Map<TermId, TermId>()
  ordered = terms.sorted_by(term => -Int(broader.levels[term]))
  for at, term in ordered {
    // A term that maps to itself is never remapped, so no removal loses its reason.
    invariant is_covered(broader, terms, covers)
    invariant every done in ordered[..at] { covers.has(done) }

    if not covers.has(term) { cover_from(broader, term, edit covers) }
  }

  covers
}

// Whether the terms are the same, or one of them implies the other.
pub fn either_implies(broader: Links, one: TermId, other: TermId) -> Bool {
  covers = most_specific(broader, [one, other])
  covers[one] == covers[other]
}

pub spec fn is_covered(broader: Links, terms: [TermId], covers: Map<TermId, TermId>) -> Bool {
  every term, specific in covers {
    terms.has(specific) and covers.get(specific) == specific and broader.reaches(specific, term)
  }
}

// Maps `specific`, and whatever is above it and isn't yet covered, to `specific`.
fn cover_from(broader: Links, specific: TermId, edit covers: Map<TermId, TermId>) {
  require specific < broader.targets.size, not covers.has(specific)
  claim covers.get(specific) == specific
  claim is_extended(broader, specific, old covers, covers)

  covers[specific] = specific
  var waiting: List<TermId> = [specific]
  loop {
    invariant covers.get(specific) == specific
      and is_extended(broader, specific, old covers, covers)
    invariant every term in waiting {
      term < broader.targets.size and broader.reaches(specific, term)
    }

    term = waiting.pop() else return
    for parent in broader.targets[term] {
      invariant covers.get(specific) == specific
        and is_extended(broader, specific, old covers, covers)
      invariant every other in waiting {
        other < broader.targets.size and broader.reaches(specific, other)
      }

      if covers.has(parent) { continue }
      proof links.reaches_further(broader, specific, term, parent)
      covers[parent] = specific
      waiting.push(parent)
    }
  }
}

spec fn is_extended(
  broader: Links,
  specific: TermId,
  before: Map<TermId, TermId>,
  after: Map<TermId, TermId>,
) -> Bool {
  (every term, cover in before { after.get(term) == cover }) and every term, cover in after {
    before.has(term) or (cover == specific and broader.reaches(specific, term))
  }
}
