// Gathers what RDF statements say about each term, whichever end of a link they state it from.
import ./rdf { Statement }
import ./terms { Label, Term, TermId, tidy }

const skos = "http://www.w3.org/2004/02/skos/core#"
const dcterms = "http://purl.org/dc/terms/"
const owl = "http://www.w3.org/2002/07/owl#"

table Property    | namespace: Str | local_name: Str {
  class           | "http://www.w3.org/1999/02/22-rdf-syntax-ns#" | "type"
  preferred_label | skos           | "prefLabel"
  other_label     | skos           | "altLabel"
  hidden_label    | skos           | "hiddenLabel"
  broader         | skos           | "broader"
  narrower        | skos           | "narrower"
  deprecated      | owl            | "deprecated"
  replaced_by     | dcterms        | "isReplacedBy"
  replaces        | dcterms        | "replaces"
}

fn property_of(statement: Statement) -> Property? {
  Property.all.first_where(it => statement.predicate.strip_prefix(it.namespace) == it.local_name)
}

pub table Refusal  | message: Str {
  no_terms         | "it has no SKOS concepts"
  term_without_uri | "a concept has no URI: give it an rdf:about"
}

// These have labels too, and can replace one another, but nothing is tagged with them.
fn is_container(class: Str) -> Bool {
  class.strip_prefix(skos) is some("ConceptScheme" | "Collection" | "OrderedCollection")
    or class.strip_prefix(owl) == "Ontology"
}

// Returns the URIs of the terms that are described, in the file's order. A concept needn't state
// its type if it has a link or is deprecated.
fn described_uris(statements: [Statement]) -> List<Text> {
  var candidates = Set<Text>(), containers = Set<Text>()
  for statement in statements {
    match property_of(statement) else continue {
      :class if is_container(statement.object) => containers.add(statement.subject)
      :class => if statement.object.strip_prefix(skos) == "Concept" {
        candidates.add(statement.subject)
      }
      :broader | :narrower | :deprecated | :replaced_by | :replaces => {
        candidates.add(statement.subject)
      }
      :preferred_label | :other_label | :hidden_label => {}
    }
  }

  candidates.keys().filter(uri => not containers.has(uri))
}

type Builder { terms: List<Term> = [], ids: Map<Text, TermId> = Map() }

// Adds a missing term if the URI is new.
fn Builder.id_of(edit self, uri: Str) -> TermId {
  if @ids.get(uri) is some(id) { return id }
  id = @terms.size
  @ids[uri] = id
  @terms.push(Term { uri })
  id
}

// The object of a link may be written as text, with space around it.
fn Builder.target_of(edit self, link: Statement) -> TermId { @id_of(link.object.trim()) }

fn Builder.add_broader(edit self, narrower: TermId, broader: TermId) {
  @terms[narrower].broader.push_unique(broader)
}

fn Builder.add_successor(edit self, retired: TermId, successor: TermId) {
  @terms[retired].status = :retired
  @terms[retired].successors.push_unique(successor)
}

fn Builder.add_label(edit self, id: TermId, statement: Statement, is_preferred: Bool) {
  text = tidy(statement.object)
  if text.is_empty() { return }
  language = statement.language.lower_ascii()
  @terms[id].labels.push_unique(Label { text, language, is_preferred })
}

fn Builder.add(edit self, id: TermId, statement: Statement) {
  match property_of(statement) else return {
    :class => {}
    :preferred_label => @add_label(id, statement, is_preferred: true)
    :other_label | :hidden_label => @add_label(id, statement, is_preferred: false)
    :broader => @add_broader(id, @target_of(statement))
    :narrower => @add_broader(@target_of(statement), id)
    :replaced_by => @add_successor(id, @target_of(statement))
    :replaces => @add_successor(@target_of(statement), id)
    :deprecated => if statement.object.trim().lower_ascii() is "true" | "1" {
      @terms[id].status = :retired
    }
  }
}

// Returns the described terms, and after them those that only a link names.
pub fn read_terms(statements: [Statement]) -> List<Term> {
  var builder = Builder {}
  for uri in described_uris(statements) {
    if uri.is_empty() or uri.starts_with("_:") { fail Refusal.term_without_uri }
    id = builder.id_of(uri)
    builder.terms[id].status = :current
  }

  described_count = builder.terms.size
  if described_count == 0 { fail Refusal.no_terms }
  for statement in statements {
    if builder.ids.get(statement.subject) is some(id) and id < described_count {
      builder.add(id, statement)
    } else if property_of(statement) == :replaces
        and builder.ids.get(statement.object.trim()) is some(retired)
        and retired < described_count {
      // Nothing can be tagged with a collection, but it's still one of the term's successors.
      builder.add_successor(retired, builder.id_of(statement.subject))
    }
  }

  builder.terms
}
