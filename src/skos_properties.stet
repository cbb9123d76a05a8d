// The properties that the program reads, and the rules for writing each.
part of skos

const rdf_syntax = "http://www.w3.org/1999/02/22-rdf-syntax-ns#"
const skos = "http://www.w3.org/2004/02/skos/core#"
const dcterms = "http://purl.org/dc/terms/"
const owl = "http://www.w3.org/2002/07/owl#"

table Property    | namespace: Str | local_name: Str | kind: Kind {
  class           | rdf_syntax     | "type"          | :value
  preferred_label | skos           | "prefLabel"     | :label
  other_label     | skos           | "altLabel"      | :label
  hidden_label    | skos           | "hiddenLabel"   | :label
  broader         | skos           | "broader"       | :hierarchy
  narrower        | skos           | "narrower"      | :hierarchy
  top_concept_of  | skos           | "topConceptOf"  | :top_concept
  has_top_concept | skos           | "hasTopConcept" | :top_concept
  deprecated      | owl            | "deprecated"    | :value
  replaced_by     | dcterms        | "isReplacedBy"  | :replacement
  replaces        | dcterms        | "replaces"      | :replacement
  member          | rdf_syntax     | "li"            | :member
}

// - is_link: its element can't have both text and another element inside it.
// - takes_list: each member of a list inside it counts as a link of its own.
// - is_reserved: its local name is refused in any other namespace.
// - may_stray: where RDF/XML expects a description, it's ignored and not refused. A top concept's
//   link gives no broader term or successor, so a file with a misplaced one is still of use. The
//   price is that a concept is overlooked if nothing else makes it a term.
table Kind    | is_link: Bool | takes_list: Bool | is_reserved: Bool | may_stray: Bool {
  value       | false         | false            | false             | false
  label       | false         | false            | false             | false
  hierarchy   | true          | true             | false             | false
  replacement | true          | true             | true              | false
  top_concept | true          | false            | false             | true
  member      | false         | false            | false             | true
}

fn Property.full_name(self) -> Name { Name { namespace: @namespace, local_name: @local_name } }

fn Property.has_uri(self, uri: Str) -> Bool { uri.strip_prefix(@namespace) == @local_name }

fn property_named(uri: Str) -> Property? { Property.all.first_where(it => it.has_uri(uri)) }

fn property_of(statement: Statement) -> Property? { property_named(statement.predicate) }
