// What a curator may have to look at, and how each is put into words.
import ./links { Links }
import ./terms { Language, TermId }
import ./vocabulary { Vocabulary }

// A loop is named by its first term, so that it's the same problem wherever it's met.
pub type Problem =
  | broader_loop(first: TermId)
  | missing_broader(term: TermId, broader: TermId)
  | missing_narrower(term: TermId, narrower: TermId)
  | retired_broader(term: TermId, broader: TermId)
  | successor_loop(first: TermId)
  | missing_successor(term: TermId, successor: TermId)
  | no_successor(term: TermId)
  | deleted_term(term: TermId)
  | split(term: TermId)
  | missing_label(term: TermId, language: Language)
  | several_labels(term: TermId, language: Text)
  | label_without_language(term: TermId, label: Text)
  | shared_label(terms: List<TermId>, label: Text, language: Text)
  | unknown_uri(uri: Text)
  | unknown_label(label: Text, language: Text)
  | ambiguous_label(terms: List<TermId>, label: Text)
  | other_scheme(scheme: Text)

pub fn Problem.heading(self) -> Str {
  match self {
    :broader_loop(_) => "broader loop"
    :missing_broader(_, _) => "missing broader term"
    :missing_narrower(_, _) => "missing narrower term"
    :retired_broader(_, _) => "retired broader term"
    :successor_loop(_) => "replacement loop"
    :missing_successor(_, _) => "missing successor"
    :no_successor(_) => "no successor"
    :deleted_term(_) => "deleted term"
    :split(_) => "split term"
    :missing_label(_, _) => "missing label"
    :several_labels(_, _) => "several preferred labels"
    :label_without_language(_, _) => "label without a language"
    :shared_label(_, _, _) => "shared label"
    :unknown_uri(_) => "unknown term"
    :unknown_label(_, _) => "unknown label"
    :ambiguous_label(_, _) => "ambiguous label"
    :other_scheme(_) => "other scheme"
  }
}

// A sound vocabulary may split, drop or delete a term. That's only queued if it blocks a tag.
pub fn Problem.is_fault(self) -> Bool {
  // Every fault is queued, so no loop is kept from the curator.
  claim if self is :broader_loop(_) | :successor_loop(_) { result }

  self is not (:split(_) | :no_successor(_) | :deleted_term(_))
}

fn titles(vocabulary: Vocabulary, ids: [TermId], separator: Str) -> Text {
  ids.map(id => vocabulary.title(id)).join(separator)
}

fn choice_text(vocabulary: Vocabulary, id: TermId) -> Text {
  term = vocabulary.terms[id]
  if term.status != :retired { return term.title() }
  if term.successors.is_empty() { return "{term.title()} (retired)" }
  "{term.title()} (retired for {titles(vocabulary, term.successors, " and ")})"
}

fn loop_text(vocabulary: Vocabulary, links: Links, first: TermId) -> Text {
  links.loop_walks(first).map(walk => titles(vocabulary, walk, " -> ")).join("; ")
}

pub fn Problem.description(self, vocabulary: Vocabulary) -> Text {
  match self {
    :broader_loop(first) => loop_text(vocabulary, vocabulary.broader, first)
    :missing_broader(term, broader) => {
      "{vocabulary.title(term)} is under {vocabulary.title(broader)}, which isn't in the vocabulary"
    }
    :missing_narrower(term, narrower) => {
      "{vocabulary.title(term)} is over {vocabulary.title(narrower)}, which isn't in the vocabulary"
    }
    :retired_broader(term, broader) => {
      "{vocabulary.title(term)} is under {vocabulary.title(broader)}, which is retired"
    }
    :successor_loop(first) => loop_text(vocabulary, vocabulary.successors, first)
    :missing_successor(term, successor) => {
      missing = vocabulary.title(successor)
      "{vocabulary.title(term)} is replaced by {missing}, which isn't in the vocabulary"
    }
    :no_successor(term) => "{vocabulary.title(term)} is retired, and nothing replaces it"
    :deleted_term(term) => {
      successors = titles(vocabulary, vocabulary.terms[term].successors, "; ")
      "{vocabulary.title(term)} isn't described, but is replaced by {successors}"
    }
    :split(term) => {
      choices = titles(vocabulary, vocabulary.terms[term].successors, "; ")
      "{vocabulary.title(term)} was split into {choices}"
    }
    :missing_label(term, language) => {
      "{vocabulary.title(term)} has no preferred label in {language.title}"
    }
    :several_labels(term, language) => {
      labels = vocabulary.terms[term].preferred_texts(language).join("\", \"")
      "{vocabulary.title(term)} has \"{labels}\" ({language})"
    }
    :label_without_language(term, label) => "{vocabulary.title(term)} has \"{label}\""
    :shared_label(terms, label, language) => {
      "\"{label}\" ({language}) is the preferred label of {titles(vocabulary, terms, "; ")}"
    }
    :unknown_uri(uri) => "<{uri}> isn't in the vocabulary"
    :unknown_label("", _) => "the tag is empty"
    :unknown_label(label, "") => "no term has the label \"{label}\""
    :unknown_label(label, language) => "no term has the label \"{label}\" ({language})"
    :ambiguous_label(terms, label) => {
      "\"{label}\" may mean {terms.map(id => choice_text(vocabulary, id)).join("; ")}"
    }
    :other_scheme(scheme) => "tags with the scheme \"{scheme}\" aren't matched to this vocabulary"
  }
}
