// A slow model of the program, written from the rules alone. It calls none of the program's code.
import ./facts { Choice, Fact, Line, Locale, Name, Node, Subject, Word, nodes, uri_for }
import ./records { Tag }

pub data Model { facts: List<Fact>, lines: List<Line> = [], may_broaden: Bool = false }

// A problem, in a form that doesn't depend on the file's order. A loop's `terms` are its members,
// and its `detail` has all of its links.
pub data Finding { heading: Text, terms: List<Node> = [], detail: Text = "" }

pub fn loop_finding(heading: Str, links: [(Node, Node)]) -> Finding {
  terms = nodes.filter(node => links.any(link => link.0 == node))
  Finding { heading, terms, detail: "{links.sorted()}" }
}

fn Model.parents(self, node: Node) -> List<Node> {
  nodes.filter(to => @facts.has(:broader(node, to, :near)) or @facts.has(:broader(node, to, :far)))
}

fn Model.is_grouping(self, node: Node) -> Bool {
  @facts.any(fact => fact is :class(subject, class) and subject == node and class != :concept)
}

fn Model.has_label(self, node: Node) -> Bool {
  @facts.any(fact => fact is :label(subject, name) and subject == node and name.word.key != "")
}

fn Model.is_described(self, node: Node) -> Bool {
  not @is_grouping(node) and @facts.any(fact => match fact {
    :broader(from, to, end) | :successor(from, to, end) => node
      == if end == :near { from } else { to }
    :top(term, _, end) => node == term and (end == :near or @has_label(node))
    :deprecated(subject, _) | :class(subject, _) => node == subject
    :label(_, _) => false
  })
}

pub fn Model.is_term(self, node: Node) -> Bool {
  if @is_grouping(node) { return false }
  @is_described(node)
    or nodes.any(next => @facts.has(:successor(node, next, :far)) and @is_described(next))
}

fn Model.successors(self, node: Node) -> List<Node> {
  if not @is_term(node) { return [] }
  nodes.filter(
    to => @facts.has(:successor(node, to, :near)) or @facts.has(:successor(node, to, :far))
  )
}

fn Model.is_current(self, node: Node) -> Bool {
  @is_term(node) and not @facts.has(:deprecated(node, true)) and @successors(node).is_empty()
}

// Returns what's one or more links on from `start`.
fn beyond(start: Node, links: fn(Node) -> List<Node>) -> List<Node> {
  var found = links(start), done = 0
  while done < found.size {
    for next in links(found[done]) { found.push_unique(next) }
    done += 1
  }

  found
}

fn loop_through(heading: Str, start: Node, links: fn(Node) -> List<Node>) -> Finding? {
  members = beyond(start, links).filter(node => beyond(node, links).has(start))
  if members.is_empty() { return none }
  loop_finding(
    heading,
    members.flat_map(from => links(from).filter(to => members.has(to)).map(to => (from, to))),
  )
}

type Outcome = current(Node) | blocked(Finding) | gone

fn Model.replacement(self, term: Node) -> Outcome {
  if @is_current(term) { return :current(term) }
  successors = @successors(term)
  terms: List<Node> = [term] + successors
  if successors.is_empty() { return :blocked(Finding { heading: "no successor", terms }) }
  [next] = successors else return :blocked(Finding { heading: "split term", terms })
  if not @is_term(next) {
    return :blocked(Finding { heading: "missing successor", terms })
  }

  if loop_through("replacement loop", term, it => @successors(it)) is some(found) {
    return :blocked(found)
  }

  @replacement(next)
}

// Returns a term's labels in the file's order.
fn Model.names(self, node: Node) -> List<Name> {
  if not @is_term(node) { return [] }
  @facts.filter_map(fact => match fact {
    :label(term, name) if term == node and name.word.key != "" => some(name)
    else => none
  })
}

fn Model.preferred_names(self, node: Node) -> List<Name> {
  @names(node).filter(name => name.role == :preferred)
}

fn conflict(a: Locale, b: Locale) -> Bool {
  a != :unstated and b != :unstated and a.language != b.language
}

fn matches(name: Name, subject: Subject) -> Bool {
  name.word.key == subject.word.key and not conflict(name.locale, subject.locale)
}

fn wording(word: Word, locale: Locale) -> Text { "{word.key}@{locale.language}" }

fn Model.meanings(self, subject: Subject) -> List<Node> {
  if subject.uri is some(uri) { return nodes.filter(node => node == uri and @is_term(node)) }
  nodes.filter(node => @names(node).any(name => matches(name, subject)))
}

fn Model.foreign_scheme(self, subject: Subject) -> Text? {
  scheme = try subject.scheme
  if subject.uri is some(uri) and @is_term(uri) { return none }
  match scheme.name {
    :blank => none
    :uri(node) if @facts.has(:class(node, :scheme)) => none
    else => scheme.trimmed()
  }
}

fn Model.outcome(self, subject: Subject) -> Outcome {
  if @foreign_scheme(subject) is some(detail) {
    return :blocked(Finding { heading: "other scheme", detail })
  }

  terms = @meanings(subject)
  outcomes = terms.map(term => @replacement(term))
  if outcomes.first() is some(first) {
    if outcomes.all(it => it == first) { return first }
    return :blocked(Finding { heading: "ambiguous label", terms, detail: subject.word.key })
  }

  if subject.uri is some(uri) {
    return :blocked(Finding { heading: "unknown term", terms: [uri] })
  }

  :blocked(Finding { heading: "unknown label", detail: wording(subject.word, subject.locale) })
}

fn are_alike(a: Subject, b: Subject) -> Bool {
  a.uri == b.uri and (a.uri is not none or wording(a.word, a.locale) == wording(b.word, b.locale))
}

fn is_filled(line: Line) -> Bool { line.choice is not :label(:blank | :empty) }

// Returns the position of the first line that decides such tags for just this object, or for all.
fn Model.line_for(self, object: Size?, subject: Subject) -> Size? {
  @lines.find_where(it => is_filled(it) and it.object == object and are_alike(it.subject, subject))
}

fn Model.chosen(self, choice: Choice) -> Outcome? {
  match choice {
    :remove => :gone
    :later => none
    :uri(node) | :both(_, node) => @outcome(Subject { uri: node })
    :label(word) => @outcome(Subject { uri: none, word })
  }
}

fn Model.disagrees(self, choice: Choice) -> Bool {
  choice is :both(word, node)
    and word.key != ""
    and not @names(node).any(name => name.word.key == word.key)
}

pub fn Model.bad_rows(self) -> List<Int> {
  var rows = List<Int>()
  for at, line in @lines {
    if not is_filled(line) { continue }
    if @chosen(line.choice) is some(:blocked(_))
        or @disagrees(line.choice)
        or @line_for(line.object, line.subject) != at {
      rows.push(at + 2)
    }
  }

  rows
}

fn Model.governing_line(self, object: Size, subject: Subject) -> Size? {
  if @outcome(subject) is :current(_) or @foreign_scheme(subject) is not none { return none }
  @line_for(object, subject) else @line_for(none, subject)
}

fn Model.settling_line(self, object: Size, subject: Subject) -> Size? {
  at = try @governing_line(object, subject)
  if @lines[at].choice == :later { none } else { at }
}

fn Model.ruled_outcome(self, object: Size, subject: Subject) -> Outcome {
  at = @governing_line(object, subject) else return @outcome(subject)
  @chosen(@lines[at].choice) else @outcome(subject)
}

// Returns the lines that follow the totals.
pub fn Model.sheet_summary(self, objects: [List<Subject>]) -> Text {
  var settled = 0, used = List<Size?>(), unused = ""
  for object, subjects in objects {
    settled += subjects.count(it => @settling_line(object, it) is not none)
    used.append(subjects.map(it => @governing_line(object, it)))
  }

  for at, line in @lines {
    if is_filled(line) and not used.has(at) { unused.add("row {at + 2} wasn't used\n") }
  }

  "{settled} {if settled == 1 { "tag" } else { "tags" }} settled by the curator\n{unused}"
}

fn Outcome.term(self) -> Node? {
  if self is :current(term) { term } else { none }
}

// Returns where a stuck tag ends up, and whether it moves from a term that's on a broader loop. A
// tag that has made a move for every node is going in circles.
fn Model.moved_up(self, outcome: Outcome, moves: Int = 0) -> (Node, Bool)? {
  :blocked(finding) = outcome else return none
  if finding.heading != "no successor" or moves == nodes.size { return none }
  stuck = finding.terms[0]
  [parent] = @parents(stuck) else return none
  if not @is_term(parent) { return none }

  is_looped = beyond(stuck, it => @parents(it)).has(stuck)
  next = @replacement(parent)
  if next is :current(term) { return (term, is_looped) }
  (end, is_looped_later) = try @moved_up(next, moves + 1)
  (end, is_looped or is_looped_later)
}

// The tags that move along a loop go last, and only if that makes no tag redundant.
fn Model.final_outcomes(self, object: Size, subjects: [Subject]) -> List<Outcome> {
  var outcomes = subjects.map(subject => @ruled_outcome(object, subject))
  if not @may_broaden { return outcomes }

  var looped = List<(Size, Node)>()
  for at, subject in subjects {
    (term, is_looped) = @moved_up(outcomes[at]) else continue
    if @governing_line(object, subject) is not none { continue }
    if is_looped { looped.push((at, term)) } else { outcomes[at] = :current(term) }
  }

  for (at, term) in looped {
    var trial = outcomes
    trial[at] = :current(term)
    if @redundancies(subjects, trial) == @redundancies(subjects, outcomes) { outcomes = trial }
  }

  outcomes
}

fn Model.is_sound(self, node: Node) -> Bool {
  @is_current(node) and not beyond(node, it => @parents(it)).has(node)
}

fn Model.implied_by(self, term: Node) -> List<Node> {
  if not @is_sound(term) { return [] }
  beyond(term, node => @parents(node).filter(parent => @is_sound(parent)))
}

// A rewritten tag gets the preferred label with the lowest rank, and the first of those.
fn rank(name: Name, subject: Subject) -> Int {
  has_language = subject.locale != :unstated
  wishes = [
    matches(name, subject),
    has_language and name.locale == subject.locale,
    has_language and name.locale.language == subject.locale.language,
    name.locale == :dutch,
    name.locale == :flemish,
    name.locale == :english,
    name.locale == :british,
  ]
  wishes.find(true) else wishes.size
}

fn Model.rewritten(self, subject: Subject, outcome: Outcome) -> Tag {
  var tag = Tag {
    uri: subject.uri.map(node => uri_for(node)),
    label: subject.word.written,
    language: subject.locale.written(subject.spelling),
    scheme: subject.scheme?.written() else "",
    is_qualified: subject.is_qualified(),
  }

  term = outcome.term() else return tag
  tag.uri = uri_for(term)
  if subject.uri == term or subject.word.key == "" { return tag }
  names = @preferred_names(term)
  name = names.min_by(it => rank(it, subject)) else return tag
  tag.label = name.word.tidied
  if conflict(name.locale, subject.locale) { tag.language = name.locale.lower }
  tag
}

// Returns whether each of an object's tags is redundant.
fn Model.redundancies(self, subjects: [Subject], outcomes: [Outcome]) -> List<Bool> {
  plain_terms = List.filled_by(subjects.size, at => {
    if subjects[at].is_qualified() { none } else { outcomes[at].term() }
  })

  implied = nodes.filter(node => plain_terms.has(node)).flat_map(term => @implied_by(term))
  List.filled_by(subjects.size, at => {
    plain_terms[at] is some(term) and (implied.has(term) or plain_terms[..at].has(term))
  })
}

fn Model.staying(self, object: Size, subjects: [Subject]) -> List<(Subject, Outcome)> {
  outcomes = @final_outcomes(object, subjects)
  var kept = List<(Subject, Outcome)>()
  for at, is_redundant in @redundancies(subjects, outcomes) {
    if not is_redundant and outcomes[at] != :gone { kept.push((subjects[at], outcomes[at])) }
  }

  kept
}

pub fn Model.revised_tags(self, object: Size, subjects: [Subject]) -> List<Tag> {
  @staying(object, subjects).map(((subject, outcome)) => @rewritten(subject, outcome))
}

// Returns what the list of changes says of an object's tags: an action, and how its detail ends.
pub fn Model.actions(self, object: Size, subjects: [Subject]) -> List<(Text, Text)> {
  outcomes = @final_outcomes(object, subjects)
  var actions = List<(Text, Text)>()
  for at, is_redundant in @redundancies(subjects, outcomes) {
    subject = subjects[at]
    ending: Text = match @settling_line(object, subject) {
      some(line) => "(row {line + 2})"
      none => if outcomes[at] == @outcome(subject) { "" } else { "(moved up)" }
    }

    match outcomes[at] {
      :blocked(_) => actions.push(("queued", ending))
      :gone => actions.push(("removed", ending))
      :current(_) if is_redundant => actions.push(("removed", ending))
      :current(term) if subject.uri == term => {}
      :current(term) if ending == "" and @meanings(subject).has(term) =>
        actions.push(("linked", ending))
      :current(_) => actions.push(("replaced", ending))
    }
  }

  actions
}

fn Model.link_findings(self, node: Node) -> List<Finding> {
  var found = List<Finding>()
  for parent in @parents(node) {
    if @is_current(node) and not @is_current(parent) {
      heading = if @is_term(parent) { "retired broader term" } else { "missing broader term" }
      found.push(Finding { heading, terms: [node, parent] })
    } else if @is_current(parent) and not @is_term(node) {
      found.push(Finding { heading: "missing narrower term", terms: [parent, node] })
    }
  }

  successors = @successors(node)
  if @is_term(node) and not @is_described(node) and @names(node).is_empty() {
    found.push(Finding { heading: "deleted term", terms: [node] + successors })
  }

  if @is_term(node) and not @is_current(node) and successors.size != 1 {
    heading = if successors.is_empty() { "no successor" } else { "split term" }
    found.push(Finding { heading, terms: [node] + successors })
  }

  for next in successors {
    if not @is_term(next) {
      found.push(Finding { heading: "missing successor", terms: [node, next] })
    }
  }

  found
}

fn Model.label_findings(self, term: Node) -> List<Finding> {
  var found = List<Finding>()
  preferred = @preferred_names(term)
  for language in ["nl", "en"] {
    if not preferred.any(name => name.locale.language == language) {
      found.push(Finding { heading: "missing label", terms: [term], detail: language })
    }
  }

  for name in @names(term).filter(name => name.locale == :unstated) {
    found.push(Finding {
      heading: "label without a language",
      terms: [term],
      detail: name.word.tidied,
    })
  }

  for name in preferred.filter(name => name.locale != :unstated) {
    if preferred.any(other => other.locale == name.locale and other.word != name.word) {
      found.push(Finding {
        heading: "several preferred labels",
        terms: [term],
        detail: name.locale.lower,
      })
    }

    detail = wording(name.word, name.locale)
    terms = nodes.filter(node => {
      @is_current(node) and @preferred_names(node).any(it => wording(it.word, it.locale) == detail)
    })

    if terms.size > 1 {
      found.push(Finding { heading: "shared label", terms, detail })
    }
  }

  found
}

pub fn Model.findings(self) -> Set<Finding> {
  var found = Set<Finding>()
  for node in nodes {
    if loop_through("broader loop", node, it => @parents(it)) is some(ring) { found.add(ring) }
    if loop_through("replacement loop", node, it => @successors(it)) is some(ring) {
      found.add(ring)
    }

    found.extend(@link_findings(node))
    if @is_current(node) { found.extend(@label_findings(node)) }
  }

  found
}

// Returns the terms whose objects a bad link or label affects.
fn Model.affected_terms(self, finding: Finding) -> List<Node> {
  top = match finding.heading {
    "broader loop" | "missing broader term" | "retired broader term" => finding.terms[0]
    "missing narrower term" => finding.terms[1]
    "replacement loop" | "missing successor" => return []
    else => return finding.terms
  }

  nodes.filter(node => node == top or beyond(node, it => @parents(it)).has(top))
}

pub data Entry { finding: Finding, objects: List<Size>, blocks_tags: Bool }

pub fn Model.queue(self, objects: [List<Subject>]) -> List<Entry> {
  var entries = Map<Finding, Entry>()
  for object, subjects in objects {
    for outcome in @final_outcomes(object, subjects) {
      :blocked(finding) = outcome else continue
      entries.get_or_insert(finding, Entry { finding, objects: [], blocks_tags: true }).objects
        .push_unique(object)
    }
  }

  kept_terms = List.filled_by(objects.size, object => {
    @staying(object, objects[object]).filter_map(((_, outcome)) => outcome.term())
  })

  for finding in @findings() {
    is_note = finding.heading is "split term" | "no successor" | "deleted term"
    if entries.has(finding) or is_note { continue }
    affected = @affected_terms(finding)
    var entry = Entry { finding, objects: [], blocks_tags: false }
    for object, terms in kept_terms {
      if terms.any(term => affected.has(term)) { entry.objects.push(object) }
    }

    entries[finding] = entry
  }

  entries.values().sorted_by(entry => -entry.objects.size)
}

// Returns the rows of decisions.csv, for objects without ids or titles.
pub fn Model.sheet(self, objects: [List<Subject>]) -> List<List<Text>> {
  staying = List.filled_by(objects.size, object => @staying(object, objects[object]))
  var rows = List<List<Text>>()
  for at, entry in @queue(objects) {
    if not entry.blocks_tags or entry.finding.heading == "other scheme" { continue }
    blocked = staying.map(kept => {
      kept.filter(((_, outcome)) => outcome == :blocked(entry.finding)).map(it => it.0)
    })

    tags = blocked.flat_map(subjects => subjects)
    for position, first in tags {
      if tags[..position].any(it => are_alike(it, first)) { continue }
      ref = first.uri.map(node => uri_for(node)) else ""
      holders = entry.objects.filter(object => blocked[object].any(it => are_alike(it, first)))
      names: List<Text> = [""] + holders.map(object => "record {object + 1}")
      for name in names {
        rows.push(["{at + 1}", name, "", ref, first.word.tidied, first.locale.lower, ""])
      }
    }
  }

  rows
}
