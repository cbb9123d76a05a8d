// Reads each member of an rdf:Bag, rdf:Seq or rdf:Alt in a link as a link of its own.
part of skos

fn takes_list(link: Statement) -> Bool {
  link.is_nested and property_of(link) is some(property) and property.kind.takes_list
}

// A list with its own URI doesn't count, since a link to it names that URI.
fn declares_list(statement: Statement) -> Bool {
  statement.subject.starts_with("_:")
    and statement.object.strip_prefix(rdf_syntax) is some("Bag" | "Seq" | "Alt")
    and property_of(statement) == :class
}

// A member is an rdf:li, or else has its number, as in rdf:_2.
fn is_member(statement: Statement) -> Bool {
  name = statement.predicate.strip_prefix(rdf_syntax) else return false
  name == Property.member.local_name or name.starts_with("_")
}

// An empty list is left out.
fn members_by_list(statements: [Statement]) -> Map<Text, List<Statement>> {
  claim every list, listed in result {
    is_list(statements, list)
      and every member in listed { statements.has(member) and is_member(member) }
  }

  lists = Set.of(statements.filter(it => declares_list(it)).map(it => it.subject))
  var members = Map<Text, List<Statement>>()
  for statement in statements {
    if is_member(statement) and lists.has(statement.subject) {
      members.get_or_insert(statement.subject, []).push(statement)
    }
  }

  members
}

// A member may be a list in its turn, and by an rdf:nodeID even one that it's in.
fn member_links(link: Statement, members: Map<Text, List<Statement>>) -> List<Statement> {
  claim members.has(link.object) or result.has(link)
  claim every found in result { comes_from(found, link, members) }

  var links = List<Statement>(), waiting: List<Statement> = [link], opened = Set<Text>()
  while waiting.pop() is some(next) {
    invariant every found in waiting { comes_from(found, link, members) }

    if next.is_nested and members.get(next.object) is some(listed) and opened.add(next.object) {
      for member in reverse listed {
        is_mixed = next.is_mixed or member.is_mixed
        waiting.push(Statement {
          ..member,
          subject: link.subject,
          predicate: link.predicate,
          is_mixed,
        })
      }
    } else {
      links.push(next)
    }
  }

  links
}

fn with_lists_unpacked(take statements: List<Statement>) -> List<Statement> {
  // Only a link to a list is dropped, and only links from the same term to members are added.
  claim every stated in old statements {
    result.has(stated) or (takes_list(stated) and is_list(old statements, stated.object))
  }

  claim every found in result {
    (old statements).has(found) or is_member_link(found, old statements)
  }

  members = members_by_list(statements)
  if members.is_empty() { return statements }

  var unpacked = List<Statement>()
  for statement in take statements {
    if takes_list(statement) {
      unpacked.append(member_links(statement, members))
    } else {
      unpacked.push(statement)
    }
  }

  unpacked
}

spec fn is_list(statements: [Statement], node: Str) -> Bool {
  any statement in statements { declares_list(statement) and statement.subject == node }
}

spec fn comes_from(found: Statement, link: Statement, members: Map<Text, List<Statement>>) -> Bool {
  found == link
    or (found.subject == link.subject
      and found.predicate == link.predicate
      and any _, listed in members {
        any member in listed { member.object == found.object }
      })
}

spec fn is_member_link(found: Statement, statements: [Statement]) -> Bool {
  (any link in statements {
    takes_list(link) and link.subject == found.subject and link.predicate == found.predicate
  }) and any member in statements { is_member(member) and member.object == found.object }
}
