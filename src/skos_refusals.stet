// Why a vocabulary is refused. Of several faults, the one that's checked first is reported.
part of skos

pub type Refusal =
  | no_terms
  | term_without_uri
  | replaces_without_uri(successor: Text)
  | misplaced(element: Text, node: Text)
  | label_without_text(term: Text)
  | unclear_deprecation(term: Text)
  | miswritten(written: Name, meant: Name)
  | mixed_link(element: Text, node: Text)

pub fn Refusal.message(self) -> Text {
  match self {
    :no_terms => "it has no SKOS concepts"
    :term_without_uri => "a concept has no URI: give it an rdf:about"
    :replaces_without_uri(successor) => {
      "<{successor}> replaces something without a URI: give each dcterms:replaces an rdf:resource"
    }
    :misplaced(element, node) => {
      place = if is_unnamed(node) { "" } else { " in <{node}>" }
      "<{element}> is out of place{place}: descriptions and their properties have to alternate"
    }
    :label_without_text(term) => "<{term}> has a label that isn't plain text"
    :unclear_deprecation(term) => "<{term}> has an owl:deprecated that's neither true nor false"
    :miswritten(written, meant) => "the property {name_text(written)} has to be {name_text(meant)}"
    :mixed_link(element, node) => "<{node}> has both text and an element in its {element}"
  }
}

fn name_text(name: Name) -> Text {
  place = if name.namespace.is_empty() { "without a namespace" } else { "in <{name.namespace}>" }
  "{name.local_name} {place}"
}

// Refuses a file that's written so that a part of it would be passed over.
fn check_form(property_names: [Name], statements: [Statement]) {
  for name in property_names { check_name(name) }
  for statement in statements { check_content(statement) }
  check_nesting(statements)
}

// A property that's nearly one of ours would be passed over, and could take a successor with it.
fn check_name(written: Name) {
  if Property.all.first_where(it => is_slip_for(written, it)) is some(meant) {
    fail Refusal.miswritten(written, meant.full_name())
  }
}

fn is_slip_for(written: Name, meant: Property) -> Bool {
  if meant.has_uri(written.uri()) { return false }
  written.uri().equals_no_case_ascii(meant.full_name().uri())
    or (meant.kind.is_reserved and written.local_name.equals_no_case_ascii(meant.local_name))
}

// Text beside an element isn't read, though it may name one more term.
fn check_content(statement: Statement) {
  if statement.is_mixed and property_of(statement) is some(property) and property.kind.is_link {
    fail Refusal.mixed_link(property.local_name, statement.subject)
  }
}

// RDF/XML tells a description from a property by its depth alone. So after a stray wrapper or end
// tag, each is taken for the other, and what they say would be lost.
fn misplaced_element(statement: Statement) -> Str? {
  if statement.predicate.strip_prefix(skos) == "Concept" { return "Concept" }
  if statement.predicate.strip_prefix(rdf_syntax) == "Description" { return "Description" }
  if property_of(statement) != :class { return none }
  property = try property_named(statement.object)
  if property.kind.may_stray { none } else { property.local_name }
}

// Names a URI that's near the fault, since a statement has no line number.
fn check_nesting(statements: [Statement]) {
  faults = statements.filter_map(it => some((try misplaced_element(it), it.subject[..])))
  (element, node) = faults.min_by(it => is_unnamed(it.1)) else return
  if is_unnamed(node) and statements.first_where(it => it.object == node) is some(outer) {
    fail Refusal.misplaced(element, outer.subject)
  }

  fail Refusal.misplaced(element, node)
}

// Refuses a file that leaves it unclear which terms it has, or what it says of them.
fn check_terms(statements: [Statement], roster: Roster) {
  if roster.described.any(uri => is_unnamed(uri)) { fail Refusal.term_without_uri }
  for statement in statements { check_replaces(statement, roster) }
  if roster.described.is_empty() { fail Refusal.no_terms }
  for statement in statements { check_value(statement, roster) }
}

// Without a URI, any term could be meant, and would seem to have one successor fewer than it has.
// The same goes for text such as a label, which would pass for the URI of a deleted term.
fn check_replaces(statement: Statement, roster: Roster) {
  if not Property.replaces.has_uri(statement.predicate) { return }
  retired = target_of(statement)
  is_in_words =
    statement.is_literal and roster.replaces_deleted_term(statement) and not is_whole_uri(retired)
  if is_unnamed(retired) or is_in_words { fail Refusal.replaces_without_uri(statement.subject) }
}

const scheme_chars = ascii_set_where(c => c is 'a'..='z' | 'A'..='Z' | '0'..='9' | '+' | '-' | '.')

fn is_whole_uri(text: Str) -> Bool {
  text.get(text.skip(0, scheme_chars)) == ':' and not text.char_list().any(c => c.is_space())
}

fn check_value(statement: Statement, roster: Roster) {
  property = property_of(statement) else return
  term = statement.subject
  if property.kind == :label and not statement.is_literal and roster.is_term(term) {
    fail Refusal.label_without_text(term)
  }

  if property == :deprecated and truth_of(statement) is none and roster.is_term(term) {
    fail Refusal.unclear_deprecation(term)
  }
}
