// Small vocabularies and records for tests to draw, and the XML files that state them.
import random
import ./samples { skos_file }

// A node's URI is its number. With so few, drawn facts often meet.
pub type Node = Int where 0 <= it <= 6
pub const nodes: List<Node> = [0, 1, 2, 3, 4, 5, 6]

// Which end states a link. The far end does so by `narrower` or `replaces`.
pub type End = near | far

pub table Class      | element: Str {
  concept            | "Concept"
  collection         | "Collection"
  ordered_collection | "OrderedCollection"
  scheme             | "ConceptScheme"
}

pub type Word = mill | tower

pub type Fact =
  | broader(Node, Node, End)
  | successor(Node, Node, End)
  | deprecated(Node, Bool)
  | label(Node, Word)
  | class(Node, Class)

// Adds that the first `count` nodes are concepts, and shuffles the facts.
pub fn among_concepts(count: Size, facts: [Fact], edit rng: random.Rng) -> List<Fact> {
  var all = nodes[..count].map(node => Fact.class(node, :concept)) + facts
  rng.shuffle(edit all)
  all
}

fn description(node: Node, body: Str) -> Text {
  "<rdf:Description rdf:about='{node}'>{body}</rdf:Description>"
}

// RDF/XML has several ways to write one link.
fn link_xml(from: Node, name: Str, to: Node, edit rng: random.Rng) -> Text {
  description(from, match rng.below(4) {
    0 => "<{name} rdf:resource='{to}'/>"
    1 => "<{name}> {to} </{name}>"
    2 => "<{name}>{description(to, "")}</{name}>"
    else => "<{name} rdf:parseType='Collection'>{description(to, "")}</{name}>"
  })
}

pub fn vocabulary_xml(facts: [Fact], edit rng: random.Rng) -> Text {
  var body = ""
  for fact in facts {
    body.add(match fact {
      :broader(term, parent, :near) => link_xml(term, "broader", parent, edit rng)
      :broader(term, parent, :far) => link_xml(parent, "narrower", term, edit rng)
      :successor(term, next, :near) => link_xml(term, "dct:isReplacedBy", next, edit rng)
      :successor(term, next, :far) => link_xml(next, "dct:replaces", term, edit rng)
      :deprecated(term, value) => description(term, "<owl:deprecated>{value}</owl:deprecated>")
      :label(term, word) => description(term, "<altLabel xml:lang='nl'>{word.name}</altLabel>")
      :class(node, class) => "<{class.element} rdf:about='{node}'/>"
    })
  }

  skos_file(body)
}

pub type Naming = uri(Node) | label(Word)
pub data Subject { naming: Naming, is_qualified: Bool = false }

fn subject_xml(subject: Subject) -> Text {
  start = if subject.is_qualified { "<subject by='JV'" } else { "<subject" }
  match subject.naming {
    :uri(node) => "{start} ref='{node}'/>"
    :label(word) => "{start}>{word.name}</subject>"
  }
}

pub fn records_xml(objects: [List<Subject>]) -> Text {
  records = objects.map(subjects => "<record>{subjects.map(subject_xml).join("")}</record>")
  "<records>{records.join("")}</records>"
}
