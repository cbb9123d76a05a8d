// A vocabulary's terms, with their links ready to follow.
import ./links { Links }
import ./terms { Label, Term, TermId, label_key }

pub type Vocabulary {
  pub readonly terms: List<Term>,
  pub readonly schemes: Set<Text>,  // The URIs of its own concept schemes.
  pub readonly broader: Links,
  pub readonly successors: Links,
  pub readonly sound_broader: Links,  // The broader links that may justify a removal.
  ids_by_uri: Map<Text, TermId>,
  labels_by_key: LabelIndex,
}
  claim @broader.targets.size == @terms.size and @successors.targets.size == @terms.size
  claim every id, term in @terms {
    @broader.targets[id] == term.broader and @successors.targets[id] == term.successors
  }

  // A URI finds no term but its own, and no label is left out of the index.
  claim every uri, id in @ids_by_uri {
    id < @terms.size and @terms[id].uri == uri and @terms[id].status != :missing
  }
  claim every id, term in @terms { is_indexed(@labels_by_key, id, term.labels) }

  // A sound link is a broader link between two current terms, neither of which is on a loop.
  claim @sound_broader.targets.size == @terms.size
  claim every from, row in @sound_broader.targets {
    every to in row {
      @broader.targets[from].has(to)
        and @terms[from].status == :current
        and not @broader.leads_back(from)
        and @terms[to].status == :current
        and not @broader.leads_back(to)
    }
  }

pub fn Vocabulary.new(take terms: List<Term>, take schemes: Set<Text>) -> Vocabulary {
  claim result.terms == old terms and result.schemes == old schemes

  broader = Links(terms.map(term => term.broader))
  successors = Links(terms.map(term => term.successors))
  sound_broader = Links(List.filled_by(terms.size, id => sound_parents(terms, broader, id)))

  var ids_by_uri = Map<Text, TermId>()
  for id, term in terms {
    if term.status != :missing { ids_by_uri[term.uri] = id }
  }

  labels_by_key = label_index(terms)
  Vocabulary { terms, schemes, broader, successors, sound_broader, ids_by_uri, labels_by_key }
}

type LabelIndex = Map<Text, List<(TermId, Label)>>

fn label_index(terms: [Term]) -> LabelIndex {
  claim every id, term in terms { is_indexed(result, id, term.labels) }

  var index: LabelIndex = Map()
  for id, term in terms {
    invariant every done in 0..id { is_indexed(index, done, terms[done].labels) }

    for at, label in term.labels {
      invariant every done in 0..id { is_indexed(index, done, terms[done].labels) }
      invariant is_indexed(index, id, term.labels[..at])

      index.get_or_insert(label_key(label.text), []).push((id, label))
    }
  }

  index
}

spec fn is_indexed(index: LabelIndex, id: TermId, labels: [Label]) -> Bool {
  every label in labels {
    if label_key(label.text) returns key {
      index.get(key) is some(entries) and entries.has((id, label))
    }
  }
}

// A search may well not pass through a retired or missing term, so a tag above one has to stay.
fn is_sound(terms: [Term], broader: Links, id: TermId) -> Bool {
  terms[id].status == :current and not broader.is_on_loop(id)
}

fn sound_parents(terms: [Term], broader: Links, id: TermId) -> List<TermId> {
  if not is_sound(terms, broader, id) { return [] }
  broader.targets[id].filter(parent => is_sound(terms, broader, parent))
}

pub fn Vocabulary.with_uri(self, uri: Str) -> TermId? { @ids_by_uri.get(uri) }

// Returns the terms, retired ones too, that have this as a label of any kind.
pub fn Vocabulary.with_label(self, text: Str, language: Str) -> List<TermId> {
  // No term is overlooked, which would make an ambiguous label seem clear.
  claim every id, term in @terms {
    every label in term.labels {
      if label_key(label.text) returns key and key == label_key(text) and label.suits(language) {
        result.has(id)
      }
    }
  }

  labels = @labels_by_key.get(label_key(text)) else return []
  suiting_terms(labels, language)
}

fn suiting_terms(labels: [(TermId, Label)], language: Str) -> List<TermId> {
  claim every (id, label) in labels {
    if label.suits(language) { result.has(id) }
  }

  var ids = labels.filter_map(((id, label)) => if label.suits(language) { some(id) } else { none })
  ids.dedup()
  ids
}

pub fn Vocabulary.title(self, id: TermId) -> Text { @terms[id].title() }
