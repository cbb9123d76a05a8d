// Compares audits and whole updates, from XML to XML, with the slow model.
import csv
import random
import ./facts {
  Choice, Class, End, Fact, Line, Locale, Name, Node, Role, Scheme, SchemeName, Spelling, Subject,
  Word, among_concepts, nodes, records_xml, sheet_csv, uri_for, vocabulary_xml,
}
import ./model { Entry, Finding, Model, loop_finding }
import ./problems { Problem }
import ./rdf { Rdf }
import ./records { RecordXml }
import ./reports { Reports }
import ./sheet
import ./skos

// Returns the terms that a text names, as in "molen <term:3>".
fn named_nodes(text: Str) -> List<Node> {
  text.split('<')
    .list()[1..]
    .filter_map(part => Node.of(try part.cut('>').0.trim_prefix("term:").to_int()))
}

// Returns the links in a loop's description, such as "<0> -> <1> -> <0>; <1> -> <1>".
fn shown_links(text: Str) -> List<(Node, Node)> {
  var links = List<(Node, Node)>()
  for walk in text.split(';').map(part => named_nodes(part)) {
    for at in 1..walk.size { links.push((walk[at - 1], walk[at])) }
  }

  links
}

// The terms are taken from the description, since that's all that the curator sees.
fn finding_of(vocabulary: Vocabulary, problem: Problem) -> Finding {
  heading = problem.heading()
  text = problem.description(vocabulary)
  terms = named_nodes(text)
  match problem {
    :broader_loop(_) | :successor_loop(_) => loop_finding(heading, shown_links(text))
    :split(_) | :deleted_term(_) => Finding { heading, terms: terms[..1] + terms[1..].sorted() }
    :missing_label(_, language) => Finding { heading, terms, detail: language.code }
    :several_labels(_, detail) | :label_without_language(_, detail) => Finding {
      heading,
      terms,
      detail,
    }
    :shared_label(_, label, language) => Finding {
      heading,
      terms: terms.sorted(),
      detail: "{label}@{language}",
    }
    :unknown_label(label, language) => Finding { heading, detail: "{label}@{language}" }
    :ambiguous_label(_, detail) => {
      // A retired choice is followed by its successors.
      Finding {
        heading,
        terms: text.split(';').map(choice => named_nodes(choice)[0]).sorted(),
        detail,
      }
    }
    :other_scheme(detail) => Finding { heading, detail }
    else => Finding { heading, terms }
  }
}

fn check_audit(vocabulary: Vocabulary, expected: Set<Finding>) {
  found = audit.find_problems(vocabulary).map(problem => finding_of(vocabulary, problem))
  expect Set.of(found) == expected
  expect found.size == expected.size
}

fn check_queue(vocabulary: Vocabulary, plan: Update, report: Reports, expected: [Entry]) {
  found = plan.queue.map(
    item => (finding_of(vocabulary, item.problem), (Int(item.tally.count), item.tally.first))
  )
  expect Map.of_pairs(found) == Map.of(
    expected,
    entry => (entry.finding, (entry.objects.size, copy entry.objects.first_items(10))),
  )

  rows = csv.rows(report.queue_csv, ',')[1..]
  expect rows.size == expected.size
  for at, entry in expected {
    // The rules leave open the order of faults that tie.
    (finding, (_, first)) = found[at]
    if entry.blocks_tags { expect finding == entry.finding }

    names = first.map(object => "record {object + 1}").join("; ")
    description = plan.queue[at].problem.description(vocabulary)
    expect rows[at] == ["{at + 1}", "{entry.objects.size}", finding.heading, description, names]
  }
}

// `expected` has the actions for each object.
fn check_changes(plan: Update, report: Reports, expected: [List<(Text, Text)>]) {
  var changes = csv.named_reader(report.changes_csv, ',')
  for object, actions in expected {
    for (action, ending) in actions {
      expect changes.next()
      expect changes.get("object") == "record {object + 1}" and changes.get("action") == action
      expect changes.get("detail") is some(detail) and detail[detail.find_or_end('(')..] == ending
    }
  }

  expect not changes.next()

  moved = expected.sum(actions => actions.count(((_, ending)) => ending == "(moved up)"))
  line = "{moved} {if moved == 1 { "tag" } else { "tags" }} moved up"
  expect report.summary.lines()[2..].join("\n") == if plan.may_broaden { line } else { "" }
}

// Returns the numbers of the rows that the sheet is refused for.
fn refused_rows(vocabulary: Vocabulary, objects: [Record], lines: [Line]) -> List<Int> {
  _ = Rulings(vocabulary, objects, sheet.parse(sheet_csv(lines))) catch rulings.BadRows(bad) {
    return Set.of(bad.reasons.map(it => Int(it.row))).keys()
  }

  []
}

// The first `concepts` nodes are declared to be concepts, and the others are whatever the facts
// make of them. The seed chooses the file's order, and how its links and languages are written.
fn check_against_model(
  concepts: Size,
  drawn: [Fact],
  objects: [List<Subject>],
  seed: u64,
  lines: [Line] = [],
) {
  var rng = random.new(seed)
  var expected = Model { facts: among_concepts(concepts, drawn, edit rng), lines }
  document = Rdf.read(vocabulary_xml(expected.facts, edit rng))
  if not nodes.any(node => expected.is_term(node)) {
    expect skos.read_vocabulary(document) fails skos.Refusal.no_terms
    return
  }

  vocabulary = skos.read_vocabulary(document)
  check_audit(vocabulary, expected.findings())

  xml = records_xml(objects, edit rng)
  found = RecordXml.read(xml)
  bad_rows = expected.bad_rows()
  expect refused_rows(vocabulary, found, lines) == bad_rows

  // The curator empties the bad rows' decisions, and tries again.
  for row in bad_rows { expected.lines[row - 2].choice = :label(:empty) }
  for may_broaden in [false, true] {
    check_update(vocabulary, xml, found, objects, Model { ..expected, may_broaden })
  }
}

// `found` is what was read from `xml`, which states the objects.
fn check_update(
  vocabulary: Vocabulary,
  xml: Str,
  found: [Record],
  objects: [List<Subject>],
  expected: Model,
) {
  filled = Rulings(vocabulary, found, sheet.parse(sheet_csv(expected.lines)))
  plan = Update(vocabulary, found, filled, expected.may_broaden)
  revised = RecordXml.read(plan.revised_xml(vocabulary, xml))
  expect revised.map(it => it.tags)
    == List.filled_by(objects.size, at => expected.revised_tags(at, objects[at]))

  report = Reports(vocabulary, plan)
  check_queue(vocabulary, plan, report, expected.queue(objects))
  check_changes(plan, report, List.filled_by(objects.size, at => expected.actions(at, objects[at])))
  expect csv.rows(report.decisions_csv, ',')[1..] == expected.sheet(objects)
  expect sheet.parse(report.decisions_csv) == sheet.Sheet {}
  expect report.sheet_summary == expected.sheet_summary(objects)

  // Every problem can be put into words, and a second update has nothing left to do.
  expect report.queue_csv.lines().size == plan.queue.size + 1
  expect Reports(vocabulary, Update(vocabulary, revised, Rulings.empty())).summary
    .contains(" 0 linked, 0 replaced, 0 removed")
  if expected.may_broaden {
    again = Update(vocabulary, revised, filled, may_broaden: true)
    expect Reports(vocabulary, again).summary.ends_with("\n0 tags moved up\n")
  }
}

fn tagged_with(terms: [Node]) -> List<Subject> { terms.map(term => Subject { uri: term }) }

test "an update matches the model" (drawn: List<Fact>, objects: List<List<Subject>>, seed: u64) {
  check_against_model(4, drawn, objects, seed)

  // Most drawn tags have a scheme, which keeps them from being matched or removed.
  plain = objects.map(subjects => subjects.map(it => Subject { ..it, scheme: none }))
  check_against_model(6, drawn, plain, seed)
  check_against_model(2, drawn, plain, seed)
}

// Many facts of every kind soon retire or loop most terms, so the next tests each draw a few links.
type Link = (Node, Node, End)

fn broader_facts(links: [Link]) -> List<Fact> {
  links.map(((term, parent, end)) => Fact.broader(term, parent, end))
}

fn successor_facts(links: [Link]) -> List<Fact> {
  links.map(((term, next, end)) => Fact.successor(term, next, end))
}

test "removals match the model" (links: [Link; 7], objects: List<List<Node>>, seed: u64) {
  check_against_model(6, broader_facts(links), objects.map(terms => tagged_with(terms)), seed)
}

test "replacements match the model, among deleted terms and a collection" (
  successors: [Link; 4],
  broader: [Link; 3],
  group: Node,
  seed: u64,
) {
  drawn = successor_facts(successors) + broader_facts(broader) + [Fact.class(group, :collection)]
  check_against_model(3, drawn, nodes.map(node => tagged_with([node])) + [tagged_with(nodes)], seed)
}

// Returns an object for each of the words in each language.
fn every_wording(uri: Node?, spelling: Spelling) -> List<List<Subject>> {
  var objects = List<List<Subject>>()
  for word in Word.all {
    for locale in Locale.all { objects.push([Subject { uri, word, locale, spelling }]) }
  }

  objects
}

type FewLabels = List<(Word, Locale)> where it.size <= 4

test "a rewritten tag's text and language match the model" (
  labels: FewLabels,
  old_name: Name,
  spelling: Spelling,
  seed: u64,
) {
  preferred = labels.map(((word, locale)) => Fact.label(0, Name { word, locale, role: :preferred }))
  drawn = preferred + [Fact.successor(1, 0, :near), Fact.label(1, old_name)]
  check_against_model(1, drawn, every_wording(none, spelling) + every_wording(1, spelling), seed)
}

test "the terms that a label may mean match the model" (
  labels: [(Node, Name); 8],
  successors: [Link; 3],
  spelling: Spelling,
  seed: u64,
) {
  drawn = labels.map(((node, name)) => Fact.label(node, name)) + successor_facts(successors)
  objects = every_wording(none, spelling) + nodes.map(node => tagged_with([node]))
  check_against_model(4, drawn, objects, seed)
}

test "the terms that a label may mean match the model, among top concepts without a type" (
  labels: [(Node, Name); 8],
  tops: [Link; 4],
  successor: Link,
  typed: (Node, Class),
  seed: u64,
) {
  drawn = labels.map(((node, name)) => Fact.label(node, name))
    + tops.map(((term, scheme, end)) => Fact.top(term, scheme, end))
    + successor_facts([successor])
    + [Fact.class(typed.0, typed.1)]
  objects = Word.all.map(word => List.filled(1, Subject { uri: none, word }))
  check_against_model(1, drawn, objects + [tagged_with(nodes)], seed)
}

// The nodes are two current terms, a deleted one, a missing one, a scheme, a collection and an
// unknown one. The tag stands beside a broader one, or around one with its label's term.
test "a tag with a scheme matches the model, whatever its scheme and its ref name" {
  drawn: List<Fact> = [
    :broader(1, 0, :near),
    :label(1, Name { word: :mill, locale: :dutch, role: :preferred }),
    :successor(2, 1, :far),
    :broader(0, 3, :near),
    :class(4, :scheme),
    :class(5, :collection),
  ]
  is_padded = each(false, true)
  var objects = List<List<Subject>>()
  for name in nodes.map(node => SchemeName.uri(node)) + [:blank, :iconclass, :loud_iconclass] {
    for uri in nodes.map(node => some(node)) + [none] {
      subject = Subject { uri, word: :loud_mill, scheme: Scheme { name, is_padded } }
      objects.push([Subject { uri: 0 }, subject])
      objects.push([subject, Subject { uri: 1 }, subject])
    }
  }

  check_against_model(2, drawn, objects, 0)
}

// Drawn labels seldom have the same text and language, so this tries such pairs.
test "the audit of two like labels matches the model" {
  locale = each(Locale.dutch, Locale.flemish, Locale.unstated)
  first = Name { word: :mill, locale, role: :preferred }
  second = Name {
    word: each(Word.mill, Word.loud_mill),
    locale: each(Locale.dutch, Locale.unstated),
    role: each(Role.preferred, Role.alternative),
  }

  drawn = [Fact.label(0, first), Fact.label(each(0, 1), second)]
  check_against_model(2, drawn, [tagged_with([0]), tagged_with([1, 0]), tagged_with([1])], 0)
}

test "a split is seen however its terms are described, and whichever ends state it" {
  var drawn = List<Fact>()
  for node in nodes[..3] {
    if each(none, some(Class.concept), some(Class.collection)) is some(class) {
      drawn.push(:class(node, class))
    }
  }

  drawn.append(successor_facts([(0, 1, each(End.all)), (0, 2, each(End.all))]))
  drawn.push(:class(3, :concept))  // The vocabulary needs a term, whatever the others are.
  if each(false, true) { drawn.reverse() }

  var rng = random.new(0)
  vocabulary = skos.read_vocabulary(Rdf.read(vocabulary_xml(drawn, edit rng)))
  expect revision.fates_of(vocabulary, [Tag { uri: uri_for(0) }]) is [:queue(_)]
}

// A row about the tag at some position, in its own object or in all of them.
data Pick { object: u8, position: u8, is_general: Bool, spelling: Spelling, choice: Choice }

fn lines_for(picks: [Pick], objects: [List<Subject>]) -> List<Line> {
  picks.map(pick => {
    object = pick.object % objects.size
    subject = objects[object][pick.position % objects[object].size]
    Line {
      object: if pick.is_general { none } else { object },
      subject: Subject { ..subject, spelling: pick.spelling },
      choice: pick.choice,
    }
  })
}

// The objects share their tags, so that general rows meet the objects' own.
test "an update with a sheet matches the model" (
  drawn: List<Fact>,
  tags: [Subject; 6],
  picks: [Pick; 8],
  seed: u64,
) {
  plain = tags.map(it => Subject { ..it, scheme: none })
  objects: List<List<Subject>> = [tags[..], plain, plain[2..] + tags[..3]]
  check_against_model(4, drawn, objects, seed, lines_for(picks, objects))
}

// Each object has a row, and together those put each word before each URI.
test "the decisions whose label and URI disagree match the model" (
  labels: [(Node, Name); 8],
  successors: [Link; 2],
  seed: u64,
) {
  drawn = labels.map(((node, name)) => Fact.label(node, name)) + successor_facts(successors)
  subject = Subject { uri: none }
  choices = nodes.flat_map(node => Word.all.map(word => Choice.both(word, node)))
  lines = List.filled_by(choices.size, object => Line { object, subject, choice: choices[object] })
  check_against_model(5, drawn, lines.map(_ => List.filled(1, subject)), seed, lines)
}

// Node 4 is split, 5 and 6 may be unknown, and "post mill" is ambiguous in Dutch.
test "removals after the curator's choices match the model" (
  links: [Link; 4],
  picks: [Pick; 10],
  seed: u64,
) {
  mill = Name { word: :mill, locale: :dutch, role: :preferred }
  drawn = broader_facts(links)
    + broader_facts([(1, 0, :near)])
    + successor_facts([(4, 1, :near), (4, 2, :far)])
    + [Fact.label(1, mill), Fact.label(2, mill), Fact.label(3, Name { ..mill, word: :cafe })]
  labels = [
    Subject { uri: none, word: :mill, locale: :dutch },
    Subject { uri: none, word: :loud_mill, locale: :flemish, has_author: true },
    Subject { uri: none, word: :mill, locale: :english },
  ]
  objects = [
    tagged_with([4, 0, 5]),
    tagged_with([1, 4, 6]) + labels[..],
    tagged_with([3]) + labels[1..],
  ]
  check_against_model(4, drawn, objects, seed, lines_for(picks, objects))
}

// Each node has a broader term, and the first three are retired, so that many tags can move up and
// many loops form. Node 6 is usually missing, and two nodes share a label.
test "moving up matches the model" (
  parents: [(Node, End); 6],
  more_broader: Link?,
  successors: [Link?; 2],
  labeled: [Node; 2],
  picks: [Pick; 3],
  seed: u64,
) {
  mill = Name { word: :mill, locale: :dutch, role: :preferred }
  var drawn = nodes[..3].map(node => Fact.deprecated(node, true))
    + successor_facts(successors.filter_map(link => link))
    + labeled.map(node => Fact.label(node, mill))
  for node, (parent, end) in parents { drawn.push(:broader(node, parent, end)) }
  if more_broader is some(link) { drawn.append(broader_facts([link])) }

  others = [Subject { uri: none, word: :loud_mill }, Subject { uri: 0, has_author: true }]
  objects = nodes.map(node => tagged_with([0, node]))
    + [tagged_with(nodes), tagged_with([3, 2, 1]) + others[..]]
  check_against_model(6, drawn, objects, seed, lines_for(picks, objects))
}

// Drawn links seldom give a loop that a tag can move along, so this tries them. Node 0 is retired
// and under 1, and 1 and 2 may lead back to it, or out to the line of 3, 4 and 5.
test "moving up along a loop matches the model" {
  var drawn = [Fact.deprecated(0, true), Fact.deprecated(1, each(false, true))]
    + broader_facts([(0, 1, :near), (1, each(0, 2), :near), (2, each(0, 1, 4), :near)])
    + broader_facts([(3, 4, :near), (4, 5, :near)])
  if each(none, some(2), some(4)) is some(next) { drawn.push(:successor(1, next, :near)) }

  doubtful = Subject { uri: 0, has_author: true }
  objects = nodes.map(node => tagged_with([0, node]))
    + nodes.map(node => tagged_with([node, 1, 0]) + [doubtful])
  check_against_model(6, drawn, objects, 0)
}
