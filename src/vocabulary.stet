// A vocabulary's terms, with their links ready to follow.
import ./links { Links }
import ./terms { Term, TermId }

pub type Vocabulary {
  pub readonly terms: List<Term>,
  pub readonly broader: Links,
  pub readonly successors: Links,
}
  claim @broader.targets.size == @terms.size and @successors.targets.size == @terms.size
  claim every id, term in @terms {
    @broader.targets[id] == term.broader and @successors.targets[id] == term.successors
  }

pub fn Vocabulary.new(take terms: List<Term>) -> Vocabulary {
  claim result.terms == old terms

  broader = Links(terms.map(term => term.broader))
  successors = Links(terms.map(term => term.successors))
  Vocabulary { terms, broader, successors }
}

pub fn Vocabulary.title(self, id: TermId) -> Text { @terms[id].title() }
