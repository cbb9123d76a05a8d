// Works out which current term a tag stands for, and how the tag should then read.
import unicode
import ./records { Tag }
import ./succession { Outcome, ends_at, follow, is_stuck_at, meets_split }
import ./terms { Label, Term, TermId, label_key, main_language, tidy }
import ./vocabulary { Vocabulary }

// A blank ref counts as no ref.
pub fn uri_of(tag: Tag) -> Str? {
  uri = (try tag.uri).trim()
  if uri.is_empty() { none } else { uri }
}

// Returns the terms that a tag may mean. If it has a URI, its label is only there to be read.
pub fn candidates(vocabulary: Vocabulary, tag: Tag) -> List<TermId> {
  claim if tag.uri is some(ref) and not ref.trim().is_empty() {
    every id in result { vocabulary.terms[id].uri == ref.trim() }
  } else {
    result == vocabulary.with_label(tag.label, tag.language)
  }

  uri = uri_of(tag) else return vocabulary.with_label(tag.label, tag.language)
  if vocabulary.with_uri(uri) is some(id) { [id] } else { [] }
}

// Returns the tag's scheme if it's another vocabulary's. A ref to one of our terms outweighs it.
fn foreign_scheme(vocabulary: Vocabulary, tag: Tag) -> Str? {
  scheme = unicode.trim(tag.scheme)
  if scheme.is_empty() or vocabulary.schemes.has(scheme) { return none }
  if uri_of(tag) is some(uri) and vocabulary.with_uri(uri) is not none { return none }
  scheme
}

// A label that several terms have is only ambiguous if they lead different ways. It's common for a
// retired term to pass its label on to its successor.
pub fn resolve(vocabulary: Vocabulary, tag: Tag) -> Outcome {
  claim if result is :current(end) {
    not candidates(vocabulary, tag).is_empty() and every id in candidates(vocabulary, tag) {
      ends_at(vocabulary, id, end) and not meets_split(vocabulary, id)
    }
  }

  claim if result is :blocked(:no_successor(end)) {
    not candidates(vocabulary, tag).is_empty()
      and every id in candidates(vocabulary, tag) { is_stuck_at(vocabulary, id, end) }
  }

  if foreign_scheme(vocabulary, tag) is some(scheme) { return :blocked(:other_scheme(scheme)) }
  ids = candidates(vocabulary, tag)
  first = ids.first() else {
    if uri_of(tag) is some(uri) { return :blocked(:unknown_uri(uri)) }
    return :blocked(:unknown_label(label_key(tag.label), main_language(tag.language)))
  }

  outcome = follow(vocabulary, first)
  if ids[1..].all(id => follow(vocabulary, id) == outcome) { return outcome }
  :blocked(:ambiguous_label(ids, label_key(tag.label)))
}

// Returns the preferred label that the tag already has, or else the one in its language, or else
// the term's main one.
fn label_for(tag: Tag, term: Term) -> read Label? {
  key = label_key(tag.label)
  term.labels.first_where(
    it => it.is_preferred and it.suits(tag.language) and label_key(it.text) == key
  )
    else (if tag.language.is_empty() { none } else { term.preferred_label(tag.language) })
    else term.main_label()
}

// Returns the tag as it should read for this term. One that already has its URI is left alone.
pub fn retagged(tag: Tag, term: Term) -> Tag {
  claim result.uri == term.uri or (result == tag and uri_of(tag) == term.uri)

  if uri_of(tag) == term.uri { return tag }
  var revised = Tag { ..tag, uri: term.uri }
  if not tidy(tag.label).is_empty() and label_for(tag, term) is some(label) {
    revised.label = label.text
    if not label.suits(tag.language) { revised.language = label.language }
  }

  revised
}
