// A slow model of the program, written from the rules alone. It calls none of the program's code.
import ./facts { Fact, Locale, Name, Node, Subject, nodes }
import ./records { Tag }

pub data Model { facts: List<Fact> }

fn Model.parents(self, node: Node) -> List<Node> {
  nodes.filter(to => @facts.has(:broader(node, to, :near)) or @facts.has(:broader(node, to, :far)))
}

fn Model.is_container(self, node: Node) -> Bool {
  @facts.any(fact => fact is :class(subject, class) and subject == node and class != :concept)
}

fn Model.is_described(self, node: Node) -> Bool {
  not @is_container(node) and @facts.any(fact => match fact {
    :broader(from, to, end) | :successor(from, to, end) => node
      == if end == :near { from } else { to }
    :deprecated(subject, _) | :class(subject, _) => node == subject
    :label(_, _) => false
  })
}

pub fn Model.is_term(self, node: Node) -> Bool {
  if @is_container(node) { return false }
  @is_described(node)
    or nodes.any(next => @facts.has(:successor(node, next, :far)) and @is_described(next))
}

fn Model.successors(self, node: Node) -> List<Node> {
  if not @is_term(node) { return [] }
  nodes.filter(
    to => @facts.has(:successor(node, to, :near)) or @facts.has(:successor(node, to, :far))
  )
}

fn Model.is_current(self, node: Node) -> Bool {
  @is_term(node) and not @facts.has(:deprecated(node, true)) and @successors(node).is_empty()
}

// Returns what's one or more links on from `start`.
fn beyond(start: Node, links: fn(Node) -> List<Node>) -> List<Node> {
  var found = links(start), done = 0
  while done < found.size {
    for next in links(found[done]) { found.push_unique(next) }
    done += 1
  }

  found
}

fn Model.replacement(self, start: Node) -> Node? {
  var term = start
  for _ in nodes {
    if @is_current(term) { return term }
    [next] = @successors(term) else return none
    term = next
  }

  none
}

// Returns a term's labels in the file's order.
fn Model.names(self, node: Node) -> List<Name> {
  if not @is_term(node) { return [] }
  @facts.filter_map(fact => match fact {
    :label(term, name) if term == node and name.word.key != "" => some(name)
    else => none
  })
}

fn Model.preferred_names(self, node: Node) -> List<Name> {
  @names(node).filter(name => name.role == :preferred)
}

fn conflict(a: Locale, b: Locale) -> Bool {
  a != :unstated and b != :unstated and a.language != b.language
}

fn matches(name: Name, subject: Subject) -> Bool {
  name.word.key == subject.word.key and not conflict(name.locale, subject.locale)
}

fn Model.meanings(self, subject: Subject) -> List<Node> {
  if subject.uri is some(uri) { return nodes.filter(node => node == uri and @is_term(node)) }
  nodes.filter(node => @names(node).any(name => matches(name, subject)))
}

pub fn Model.term_of(self, subject: Subject) -> Node? {
  starts = @meanings(subject)
  end = @replacement(try starts.first())
  if starts.all(start => @replacement(start) == end) { end } else { none }
}

fn Model.is_sound(self, node: Node) -> Bool {
  @is_current(node) and not beyond(node, it => @parents(it)).has(node)
}

fn Model.implied_by(self, term: Node) -> List<Node> {
  if not @is_sound(term) { return [] }
  beyond(term, node => @parents(node).filter(parent => @is_sound(parent)))
}

// A rewritten tag gets the preferred label with the lowest rank, and the first of those.
fn rank(name: Name, subject: Subject) -> Int {
  has_language = subject.locale != :unstated
  wishes = [
    matches(name, subject),
    has_language and name.locale == subject.locale,
    has_language and name.locale.language == subject.locale.language,
    name.locale == :dutch,
    name.locale == :flemish,
    name.locale == :english,
    name.locale == :british,
  ]
  wishes.find(true) else wishes.size
}

fn Model.rewritten(self, subject: Subject) -> Tag {
  var tag = Tag {
    uri: subject.uri.map(node => "{node}"),
    label: subject.word.written,
    language: subject.locale.written,
    is_qualified: subject.is_qualified,
  }

  term = @term_of(subject) else return tag
  tag.uri = "{term}"
  if subject.uri == term or subject.word.key == "" { return tag }
  names = @preferred_names(term)
  name = names.min_by(it => rank(it, subject)) else return tag
  tag.label = name.word.tidied
  if conflict(name.locale, subject.locale) { tag.language = name.locale.lower }
  tag
}

pub fn Model.revised_tags(self, subjects: [Subject]) -> List<Tag> {
  plain_terms = subjects.map(it => if it.is_qualified { none } else { @term_of(it) })
  implied = nodes.filter(node => plain_terms.has(node)).flat_map(term => @implied_by(term))

  var tags = List<Tag>()
  for at, subject in subjects {
    if plain_terms[at] is some(term) and (implied.has(term) or plain_terms[..at].has(term)) {
      continue
    }

    tags.push(@rewritten(subject))
  }

  tags
}
