// Gathers what RDF statements say about each term, whichever end of a link they state it from.
part skos_lists, skos_properties, skos_refusals, skos_roster, skos_rules

import ./rdf { Document, Name, Statement }
import ./terms { Label, Term, TermId, tidy, usual_language }
import ./vocabulary { Vocabulary }

// The object of a link may be written as text, with space around it.
fn target_of(link: Statement) -> Str { link.object.trim() }

fn is_unnamed(node: Str) -> Bool { node.is_empty() or node.starts_with("_:") }

fn truth_of(statement: Statement) -> Bool? {
  match statement.object.trim().lower_ascii() {
    "true" | "1" => true
    "false" | "0" | "" => false
    else => none
  }
}

type Builder { terms: List<Term> = [], ids: Map<Text, TermId> = Map() }
  claim every id, term in @terms { @ids.get(term.uri) == id }
  claim every uri, id in @ids { id < @terms.size and @terms[id].uri == uri }

// Adds a missing term if the URI is new.
fn Builder.id_of(edit self, uri: Str) -> TermId {
  if @ids.get(uri) is some(id) { return id }
  id = @terms.size
  @ids[uri] = id
  @terms.push(Term { uri })
  id
}

// Returns the current or retired term that has this URI.
fn Builder.find(self, uri: Str) -> TermId? {
  id = try @ids.get(uri)
  if @terms[id].status == :missing { none } else { id }
}

// Either end may be missing or a collection, since a loop can run through one.
fn Builder.add_broader(edit self, narrower: Str, broader: Str) {
  id = @id_of(narrower)
  parent = @id_of(broader)
  @terms[id].broader.push_unique(parent)
}

// Nothing can be tagged with a collection, but it's still one of the term's successors.
fn Builder.add_successor(edit self, retired: Str, successor: Str) {
  id = @find(retired) else return
  next = @id_of(successor)
  @terms[id].status = :retired
  @terms[id].successors.push_unique(next)
}

fn Builder.add_label(edit self, statement: Statement, is_preferred: Bool) {
  id = @find(statement.subject) else return
  text = tidy(statement.object)
  if text.is_empty() { return }
  language = usual_language(statement.language)
  @terms[id].labels.push_unique(Label { text, language, is_preferred })
}

fn Builder.add_deprecation(edit self, statement: Statement) {
  id = @find(statement.subject) else return
  if truth_of(statement) == true { @terms[id].status = :retired }
}

fn Builder.add(edit self, statement: Statement) {
  claim @extends(old self)
  claim @has_read(statement)
  claim @only_adds(statement, old self)

  match property_of(statement) else return {
    :class | :top_concept_of | :has_top_concept | :member => {}
    :preferred_label => @add_label(statement, is_preferred: true)
    :other_label | :hidden_label => @add_label(statement, is_preferred: false)
    :broader | :narrower if target_of(statement).is_empty() => {}
    :broader => @add_broader(statement.subject, target_of(statement))
    :narrower => @add_broader(target_of(statement), statement.subject)
    :replaced_by => @add_successor(statement.subject, target_of(statement))
    :replaces => @add_successor(target_of(statement), statement.subject)
    :deprecated => @add_deprecation(statement)
  }
}

// Returns the described terms, and after them those that only a link names.
pub fn read_terms(statements: [Statement], take roster: Roster) -> List<Term> {
  claim has_stated_links(result, statements)
  claim every statement in statements { has_narrower_end(result, statement) }
  claim has_only_stated_links(result, statements)

  // Every term is known before any link is read, so that the file's order can't lose one.
  var builder = Builder {}
  for uri in roster.described.keys() + roster.deleted.keys() {
    id = builder.id_of(uri)
    builder.terms[id].status = :current
    builder.terms[id].is_deleted = roster.deleted.has(uri)
  }

  for at, statement in statements {
    invariant every done in statements[..at] { builder.has_read(done) }
    invariant has_only_stated_links(builder.terms, statements)

    builder.add(statement)
  }

  builder.terms
}

fn declares_scheme(statement: Statement) -> Bool {
  claim if result { states_scheme(statement) }

  statement.object.strip_prefix(skos) == "ConceptScheme" and property_of(statement) == :class
}

fn scheme_uris(statements: [Statement]) -> Set<Text> {
  claim are_stated_schemes(result, statements)

  var uris = Set<Text>()
  for statement in statements {
    if declares_scheme(statement) and not is_unnamed(statement.subject) {
      uris.add(statement.subject)
    }
  }

  uris
}

// Takes the document, so that its statements are freed before the vocabulary's indexes are built.
pub fn read_vocabulary(take document: Document) -> Vocabulary {
  claim if succeeds {
    unpacked = with_lists_unpacked(old document.statements)
    result.terms == read_terms(unpacked, Roster(unpacked))
  }

  claim if succeeds { are_stated_schemes(result.schemes, old document.statements) }

  var statements = with_lists_unpacked(take document.statements)

  // Unpacking only adds links, so it makes up no scheme.
  prove every statement in statements {
    if states_scheme(statement) { (old document.statements).has(statement) }
  }

  check_form(document.property_names, statements)
  roster = Roster(statements)
  check_terms(statements, roster)

  found = read_terms(statements, roster)
  schemes = scheme_uris(statements)
  statements = []
  Vocabulary(found, schemes)
}
