// Small vocabularies and records for tests to draw, and the XML files that state them.
import random
import ./samples { skos_file }

// With so few nodes, drawn facts often meet.
pub type Node = Int where 0 <= it <= 6
pub const nodes: List<Node> = [0, 1, 2, 3, 4, 5, 6]

pub fn uri_for(node: Node) -> Text { "term:{node}" }

// Which end states a link. The far end does so by `narrower`, `replaces` or `hasTopConcept`.
pub type End = near | far

pub table Class      | element: Str {
  concept            | "Concept"
  collection         | "Collection"
  ordered_collection | "OrderedCollection"
  scheme             | "ConceptScheme"
  ontology           | "owl:Ontology"
}

// `tidied` is how a label is shown, and words with the same `key` match.
pub table Word  | written: Str    | tidied: Str | key: Str {
  mill          | "post mill"     | "post mill" | "post mill"
  loud_mill     | " Post\n  MILL" | "Post MILL" | "post mill"
  cafe          | "cafe"          | "cafe"      | "cafe"
  accented_cafe | "CAFÉ"          | "CAFÉ"      | "café"
  blank         | " "             | ""          | ""
  empty         | ""              | ""          | ""
}

// `lower` is the usual code, which all of a locale's spellings stand for.
pub table Locale | spellings: Str              | lower: Str | language: Str {
  dutch          | "nl dut NLD"                | "nl"       | "nl"
  english        | "en eng ENG"                | "en"       | "en"
  unstated       | ""                          | ""         | ""
  flemish        | "nl-BE nl_BE DUT-be nld_BE" | "nl-be"    | "nl"
  british        | "EN-GB en_GB eng-GB Eng_gb" | "en-gb"    | "en"
  german         | "de DE"                     | "de"       | "de"
}

pub type Spelling = Int where 0 <= it <= 3

pub fn Locale.written(self, spelling: Spelling) -> Text {
  choices = @spellings.split(' ').list()
  choices[spelling % choices.size]
}

pub table Role | element: Str {
  preferred    | "prefLabel"
  alternative  | "altLabel"
  hidden       | "hiddenLabel"
}

pub data Name { word: Word, locale: Locale, role: Role }

pub type Fact =
  | broader(Node, Node, End)
  | successor(Node, Node, End)
  | top(term: Node, scheme: Node, End)
  | deprecated(Node, Bool)
  | label(Node, Name)
  | class(Node, Class)

// Adds that the first `count` nodes are concepts, and shuffles the facts.
pub fn among_concepts(count: Size, facts: [Fact], edit rng: random.Rng) -> List<Fact> {
  var all = nodes[..count].map(node => Fact.class(node, :concept)) + facts
  rng.shuffle(edit all)
  all
}

fn description(node: Node, body: Str) -> Text {
  "<rdf:Description rdf:about='{uri_for(node)}'>{body}</rdf:Description>"
}

// RDF/XML has several ways to write one link.
fn property_xml(name: Str, to: Node, edit rng: random.Rng) -> Text {
  match rng.below(6) {
    0 => "<{name} rdf:resource='{uri_for(to)}'/>"
    1 => "<{name}> {uri_for(to)} </{name}>"
    2 => "<{name}>{description(to, "")}</{name}>"
    3 => "<{name} rdf:resource=' {uri_for(to)} '/>"
    4 => "<{name}><rdf:Description rdf:about=' {uri_for(to)} '/></{name}>"
    else => "<{name} rdf:parseType='Collection'>{description(to, "")}</{name}>"
  }
}

// Returns one property with all the targets in a list, of which a member may be a list again.
pub fn list_xml(name: Str, targets: [Node], edit rng: random.Rng) -> Text {
  var members = "<note>no member</note>"
  for at, to in targets {
    member: Text = if rng.below(3) == 0 { "rdf:_{at + 1}" } else { "rdf:li" }
    is_list = rng.below(6) == 0
    members.add(
      if is_list { list_xml(member, [to], edit rng) } else { property_xml(member, to, edit rng) }
    )
  }

  class = ["Bag", "Seq", "Alt"][rng.below(3)]
  if rng.below(4) > 0 {
    return "<{name}> <rdf:{class}>{members}</rdf:{class}> </{name}>"
  }

  typed = "<rdf:type rdf:resource='http://www.w3.org/1999/02/22-rdf-syntax-ns#{class}'/>"
  "<{name} rdf:parseType='Resource'>{members}{typed}</{name}>"
}

fn link_xml(from: Node, name: Str, to: Node, edit rng: random.Rng) -> Text {
  is_list = name is not ("topConceptOf" | "hasTopConcept") and rng.below(4) == 0
  description(
    from,
    if is_list { list_xml(name, [to], edit rng) } else { property_xml(name, to, edit rng) },
  )
}

fn name_xml(name: Name, spelling: Spelling) -> Text {
  element = name.role.element
  "<{element} xml:lang='{name.locale.written(spelling)}'>{name.word.written}</{element}>"
}

pub fn vocabulary_xml(facts: [Fact], edit rng: random.Rng) -> Text {
  var body = ""
  for fact in facts {
    body.add(match fact {
      :broader(term, parent, :near) => link_xml(term, "broader", parent, edit rng)
      :broader(term, parent, :far) => link_xml(parent, "narrower", term, edit rng)
      :successor(term, next, :near) => link_xml(term, "dct:isReplacedBy", next, edit rng)
      :successor(term, next, :far) => link_xml(next, "dct:replaces", term, edit rng)
      :top(term, scheme, :near) => link_xml(term, "topConceptOf", scheme, edit rng)
      :top(term, scheme, :far) => link_xml(scheme, "hasTopConcept", term, edit rng)
      :deprecated(term, value) => description(term, "<owl:deprecated>{value}</owl:deprecated>")
      :label(term, name) => description(term, name_xml(name, rng.below(4)))
      :class(node, class) => "<{class.element} rdf:about='{uri_for(node)}'/>"
    })
  }

  skos_file(body)
}

pub type SchemeName = blank | iconclass | loud_iconclass | uri(Node)
pub data Scheme { name: SchemeName, is_padded: Bool }

pub fn Scheme.trimmed(self) -> Text {
  match @name {
    :blank => ""
    :iconclass => "iconclass"
    :loud_iconclass => "ICONCLASS"
    :uri(node) => uri_for(node)
  }
}

pub fn Scheme.written(self) -> Text {
  if @is_padded { " {@trimmed()}\u{a0}" } else { @trimmed() }
}

pub data Subject {
  uri: Node?,
  word: Word = :empty,
  locale: Locale = :unstated,
  spelling: Spelling = 0,
  scheme: Scheme? = none,
  has_author: Bool = false,
}

pub fn Subject.is_qualified(self) -> Bool { @has_author or @scheme is not none }

fn subject_xml(subject: Subject, inherited: Str) -> Text {
  language = subject.locale.written(subject.spelling)
  var attributes = ""
  if subject.uri is some(node) { attributes.add(" ref='{uri_for(node)}'") }
  if language != inherited { attributes.add(" xml:lang='{language}'") }
  if subject.scheme is some(scheme) { attributes.add(" scheme='{scheme.written()}'") }
  if subject.has_author { attributes.add(" by='JV'") }
  "<subject{attributes}>{subject.word.written}</subject>"
}

// Each record gets a language, which those of its tags that have the same one inherit.
pub fn records_xml(objects: [List<Subject>], edit rng: random.Rng) -> Text {
  var xml = "<records>"
  for subjects in objects {
    language = Locale.all[rng.below(Locale.all.size)].written(subjects.first()?.spelling else 0)
    xml.add(if language.is_empty() { "<record>" } else { "<record xml:lang='{language}'>" })
    for subject in subjects { xml.add(subject_xml(subject, language)) }
    xml.add("</record>")
  }

  xml + "</records>"
}

pub type Choice = remove | later | uri(Node) | label(Word) | both(Word, Node)

// A row of the curator's sheet. It's a general one if `object` is none.
pub data Line { object: Size?, subject: Subject, choice: Choice }

pub fn sheet_csv(lines: [Line]) -> Text {
  var text = "object;ref;label;language;decision\n"
  for line in lines {
    subject = line.subject
    cells: List<Text> = [
      line.object.map(object => "record {object + 1}") else "",
      subject.uri.map(node => uri_for(node)) else "",
      subject.word.written,
      subject.locale.written(subject.spelling),
      match line.choice {
        :remove => "Remove"
        :later => "later"
        :uri(node) => "<{uri_for(node)}>"
        :both(word, node) => "{word.written} <{uri_for(node)}>"
        :label(word) => word.written
      },
    ]
    text.add("\"{cells.join("\";\"")}\"\n")
  }

  text
}
