// Finds which of a file's URIs are terms.
part of skos

// No URI is in two of these, and each is in the file's order.
pub type Roster {
  groupings: Set<Text>,
  described: Set<Text>,
  deleted: Set<Text>,  // These are only known because a described term replaces them.
}

fn Roster.new(statements: [Statement]) -> Roster {
  groupings = grouping_uris(statements)
  top_concepts = top_concept_uris(statements)
  var described = Set<Text>()
  for statement in statements {
    if describes_term(statement, top_concepts) and not groupings.has(statement.subject) {
      described.add(statement.subject)
    }
  }

  var roster = Roster { groupings, described, deleted: Set() }
  for statement in statements {
    if roster.replaces_deleted_term(statement) { roster.deleted.add(target_of(statement)) }
  }

  roster
}

fn Roster.is_term(self, uri: Str) -> Bool { @described.has(uri) or @deleted.has(uri) }

fn Roster.replaces_deleted_term(self, statement: Statement) -> Bool {
  Property.replaces.has_uri(statement.predicate)
    and not @groupings.has(statement.subject)
    and not @groupings.has(target_of(statement))
    and not @described.has(target_of(statement))
}

// Schemes and collections have labels too, and can replace one another, but nothing is tagged with
// them.
fn is_grouping(class: Str) -> Bool {
  class.strip_prefix(skos) is some("ConceptScheme" | "Collection" | "OrderedCollection")
    or class.strip_prefix(owl) == "Ontology"
}

fn grouping_uris(statements: [Statement]) -> Set<Text> {
  var uris = Set<Text>()
  for statement in statements {
    if Property.class.has_uri(statement.predicate) and is_grouping(statement.object) {
      uris.add(statement.subject)
    }
  }

  uris
}

// Returns what the `hasTopConcept` links name.
fn top_concept_uris(statements: [Statement]) -> Set<Text> {
  var uris = Set<Text>()
  for statement in statements {
    if Property.has_top_concept.has_uri(statement.predicate)
        and not target_of(statement).is_empty() {
      uris.add(target_of(statement))
    }
  }

  uris
}

// A concept needn't state its type if it has a link or is deprecated, or is a top concept with a
// label.
fn describes_term(statement: Statement, top_concepts: Set<Text>) -> Bool {
  match property_of(statement) else return false {
    :class => statement.object.strip_prefix(skos) == "Concept"
    :broader | :narrower | :top_concept_of | :deprecated | :replaced_by | :replaces => true
    :preferred_label | :other_label | :hidden_label => {
      top_concepts.has(statement.subject) and not tidy(statement.object).is_empty()
    }
    :has_top_concept | :member => false
  }
}
