// Gathers what RDF statements say about each term, whichever end of a link they state it from.
part skos_lists, skos_properties, skos_refusals, skos_rules

import ./rdf { Document, Name, Statement }
import ./terms { Label, Term, TermId, tidy, usual_language }
import ./vocabulary { Vocabulary }

// Schemes and collections have labels too, and can replace one another, but nothing is tagged with
// them.
fn is_grouping(class: Str) -> Bool {
  class.strip_prefix(skos) is some("ConceptScheme" | "Collection" | "OrderedCollection")
    or class.strip_prefix(owl) == "Ontology"
}

fn grouping_uris(statements: [Statement]) -> Set<Text> {
  var uris = Set<Text>()
  for statement in statements {
    if property_of(statement) == :class and is_grouping(statement.object) {
      uris.add(statement.subject)
    }
  }

  uris
}

// Returns what the `hasTopConcept` links name.
fn top_concept_uris(statements: [Statement]) -> Set<Text> {
  var uris = Set<Text>()
  for statement in statements {
    if property_of(statement) == :has_top_concept and not target_of(statement).is_empty() {
      uris.add(target_of(statement))
    }
  }

  uris
}

// A concept needn't state its type if it has a link or is deprecated, or is a top concept with a
// label.
fn describes_term(statement: Statement, top_concepts: Set<Text>) -> Bool {
  match property_of(statement) else return false {
    :class => statement.object.strip_prefix(skos) == "Concept"
    :broader | :narrower | :top_concept_of | :deprecated | :replaced_by | :replaces => true
    :preferred_label | :other_label | :hidden_label => {
      top_concepts.has(statement.subject) and not tidy(statement.object).is_empty()
    }
    :has_top_concept | :member => false
  }
}

// The object of a link may be written as text, with space around it.
fn target_of(link: Statement) -> Str { link.object.trim() }

fn is_unnamed(node: Str) -> Bool { node.is_empty() or node.starts_with("_:") }

const scheme_chars = ascii_set_where(c => c is 'a'..='z' | 'A'..='Z' | '0'..='9' | '+' | '-' | '.')

fn is_whole_uri(text: Str) -> Bool {
  text.get(text.skip(0, scheme_chars)) == ':' and not text.char_list().any(c => c.is_space())
}

// Returns the terms that are described, in the file's order.
fn described_uris(statements: [Statement], groupings: Set<Text>) -> Set<Text> {
  top_concepts = top_concept_uris(statements)
  var uris = Set<Text>()
  for statement in statements {
    if not describes_term(statement, top_concepts) or groupings.has(statement.subject) { continue }
    if is_unnamed(statement.subject) { fail Refusal.term_without_uri }
    uris.add(statement.subject)
  }

  uris
}

// Returns the terms that are only known because a described one replaces them.
fn deleted_uris(statements: [Statement], groupings: Set<Text>, described: Set<Text>) -> Set<Text> {
  var uris = Set<Text>()
  for statement in statements {
    if property_of(statement) != :replaces { continue }
    retired = target_of(statement)

    // Any term could be meant, and would seem to have one successor fewer than it has.
    if is_unnamed(retired) { fail Refusal.replaces_without_uri(statement.subject) }
    if groupings.has(statement.subject) or groupings.has(retired) { continue }
    if described.has(retired) { continue }

    // The same goes for text such as a label, which would pass for the URI of a deleted term.
    if statement.is_literal and not is_whole_uri(retired) {
      fail Refusal.replaces_without_uri(statement.subject)
    }

    uris.add(retired)
  }

  uris
}

type Builder { terms: List<Term> = [], ids: Map<Text, TermId> = Map() }
  claim every id, term in @terms { @ids.get(term.uri) == id }
  claim every uri, id in @ids { id < @terms.size and @terms[id].uri == uri }

// Adds a missing term if the URI is new.
fn Builder.id_of(edit self, uri: Str) -> TermId {
  if @ids.get(uri) is some(id) { return id }
  id = @terms.size
  @ids[uri] = id
  @terms.push(Term { uri })
  id
}

// Returns the current or retired term that has this URI.
fn Builder.find(self, uri: Str) -> TermId? {
  id = try @ids.get(uri)
  if @terms[id].status == :missing { none } else { id }
}

// Either end may be missing or a collection, since a loop can run through one.
fn Builder.add_broader(edit self, narrower: Str, broader: Str) {
  id = @id_of(narrower)
  parent = @id_of(broader)
  @terms[id].broader.push_unique(parent)
}

// Nothing can be tagged with a collection, but it's still one of the term's successors.
fn Builder.add_successor(edit self, retired: Str, successor: Str) {
  id = @find(retired) else return
  next = @id_of(successor)
  @terms[id].status = :retired
  @terms[id].successors.push_unique(next)
}

fn Builder.add_label(edit self, statement: Statement, is_preferred: Bool) {
  id = @find(statement.subject) else return
  if not statement.is_literal { fail Refusal.label_without_text(statement.subject) }
  text = tidy(statement.object)
  if text.is_empty() { return }
  language = usual_language(statement.language)
  @terms[id].labels.push_unique(Label { text, language, is_preferred })
}

fn Builder.add_deprecation(edit self, statement: Statement) {
  id = @find(statement.subject) else return
  match statement.object.trim().lower_ascii() {
    "true" | "1" => @terms[id].status = :retired
    "false" | "0" | "" => {}
    else => fail Refusal.unclear_deprecation(statement.subject)
  }
}

fn Builder.add(edit self, statement: Statement) {
  claim @extends(old self)
  claim @has_read(statement)
  claim @only_adds(statement, old self)

  match property_of(statement) else return {
    :class | :top_concept_of | :has_top_concept | :member => {}
    :preferred_label => @add_label(statement, is_preferred: true)
    :other_label | :hidden_label => @add_label(statement, is_preferred: false)
    :broader | :narrower if target_of(statement).is_empty() => {}
    :broader => @add_broader(statement.subject, target_of(statement))
    :narrower => @add_broader(target_of(statement), statement.subject)
    :replaced_by => @add_successor(statement.subject, target_of(statement))
    :replaces => @add_successor(target_of(statement), statement.subject)
    :deprecated => @add_deprecation(statement)
  }
}

// Returns the described terms, and after them those that only a link names.
pub fn read_terms(statements: [Statement]) -> List<Term> {
  claim if succeeds { has_stated_links(result, statements) }
  claim if succeeds {
    every statement in statements { has_narrower_end(result, statement) }
  }

  claim if succeeds { has_only_stated_links(result, statements) }

  groupings = grouping_uris(statements)
  described = described_uris(statements, groupings)
  deleted = deleted_uris(statements, groupings, described)

  // Every term is known before any link is read, so that the file's order can't lose one.
  var builder = Builder {}
  for uri in described.keys() + deleted.keys() {
    id = builder.id_of(uri)
    builder.terms[id].status = :current
    builder.terms[id].is_deleted = deleted.has(uri)
  }

  if builder.terms.is_empty() { fail Refusal.no_terms }
  for at, statement in statements {
    invariant every done in statements[..at] { builder.has_read(done) }
    invariant has_only_stated_links(builder.terms, statements)

    builder.add(statement)
  }

  builder.terms
}

fn declares_scheme(statement: Statement) -> Bool {
  claim if result { states_scheme(statement) }

  statement.object.strip_prefix(skos) == "ConceptScheme" and property_of(statement) == :class
}

fn scheme_uris(statements: [Statement]) -> Set<Text> {
  claim are_stated_schemes(result, statements)

  var uris = Set<Text>()
  for statement in statements {
    if declares_scheme(statement) and not is_unnamed(statement.subject) {
      uris.add(statement.subject)
    }
  }

  uris
}

// Takes the document, so that its statements are freed before the vocabulary's indexes are built.
pub fn read_vocabulary(take document: Document) -> Vocabulary {
  claim if succeeds {
    read_terms(with_lists_unpacked(old document.statements)) returns stated
      and result.terms == stated
  }

  claim if succeeds { are_stated_schemes(result.schemes, old document.statements) }

  var statements = with_lists_unpacked(take document.statements)
  check_form(document.property_names, statements)

  found = read_terms(statements)
  schemes = scheme_uris(statements)
  statements = []
  Vocabulary(found, schemes)
}
