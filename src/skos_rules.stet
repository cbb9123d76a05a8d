// What it means to have read a vocabulary's links, for proofs. The properties are spelled out again
// here, so that a slip in the code's table can't change both.
part of skos

pub type Relation = broader | successor

pub spec data Link { relation: Relation, from: [u8], to: [u8] }

// Returns the link that a statement makes, from the narrower or the retired term. An empty
// `broader` or `narrower` makes none, or all of them would meet in one term.
pub spec fn stated_link(statement: Statement) -> Link? {
  subject = statement.subject.bytes
  object = statement.object.trim().bytes
  match statement.predicate {
    "http://www.w3.org/2004/02/skos/core#broader" if not object.is_empty() => Link {
      relation: :broader,
      from: subject,
      to: object,
    }
    "http://www.w3.org/2004/02/skos/core#narrower" if not object.is_empty() => Link {
      relation: :broader,
      from: object,
      to: subject,
    }
    "http://purl.org/dc/terms/isReplacedBy" => Link {
      relation: :successor,
      from: subject,
      to: object,
    }
    "http://purl.org/dc/terms/replaces" => Link { relation: :successor, from: object, to: subject }
    else => none
  }
}

pub spec fn targets(term: Term, relation: Relation) -> [TermId] {
  if relation == :broader { term.broader } else { term.successors }
}

// No link is lost, whichever end states it and whatever it leads to, except a missing term's
// successor.
pub spec fn has_stated_links(terms: [Term], statements: [Statement]) -> Bool {
  every statement in statements {
    every term in terms {
      if stated_link(statement) is some(link)
          and link.from == term.uri
          and (link.relation == :broader or term.status != :missing) {
        any to in targets(term, link.relation) { to < terms.size and terms[to].uri == link.to }
      }
    }
  }
}

// Whatever has a broader link is among the terms, if only as a missing one, since a loop can run
// through it.
pub spec fn has_narrower_end(terms: [Term], statement: Statement) -> Bool {
  if stated_link(statement) is some(link) and link.relation == :broader {
    any term in terms { term.uri == link.from }
  }
}

// No link is made up.
pub spec fn has_only_stated_links(terms: [Term], statements: [Statement]) -> Bool {
  every term in terms {
    every relation: Relation {
      every to in targets(term, relation) {
        to < terms.size and any statement in statements {
          stated_link(statement) == Link { relation, from: term.uri, to: terms[to].uri }
        }
      }
    }
  }
}

// Nothing passes for one of the vocabulary's own schemes unless the file says that it's a scheme.
pub spec fn are_stated_schemes(uris: Set<Text>, statements: [Statement]) -> Bool {
  every uri in uris {
    any statement in statements { statement.subject == uri and states_scheme(statement) }
  }
}

pub spec fn states_scheme(statement: Statement) -> Bool {
  statement.predicate == "http://www.w3.org/1999/02/22-rdf-syntax-ns#type"
    and statement.object == "http://www.w3.org/2004/02/skos/core#ConceptScheme"
}

spec fn Builder.has_read(self, statement: Statement) -> Bool {
  has_narrower_end(@terms, statement) and every term in @terms {
    if stated_link(statement) is some(link)
        and link.from == term.uri
        and (link.relation == :broader or term.status != :missing) {
      any to in targets(term, link.relation) { to < @terms.size and @terms[to].uri == link.to }
    }
  }
}

spec fn Builder.extends(self, before: Builder) -> Bool {
  before.terms.size <= @terms.size and every id, term in @terms {
    if id < before.terms.size {
      term.uri == before.terms[id].uri
        and (term.status == :missing) == (before.terms[id].status == :missing)
        and every relation: Relation {
          every to in targets(before.terms[id], relation) { targets(term, relation).has(to) }
        }
    } else {
      term.status == :missing
    }
  }
}

spec fn Builder.only_adds(self, statement: Statement, before: Builder) -> Bool {
  every id, term in @terms {
    every relation: Relation {
      every to in targets(term, relation) {
        (id < before.terms.size and targets(before.terms[id], relation).has(to))
          or (to < @terms.size
            and stated_link(statement) == Link { relation, from: term.uri, to: @terms[to].uri })
      }
    }
  }
}
