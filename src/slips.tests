// Writes a vocabulary's facts with the slips that a person or an export might make. The file may be
// refused, but it's never taken to say something else.
import ./rdf { Rdf }
import ./records { Tag }
import ./revision
import ./samples { skos_file }
import ./skos
import ./vocabulary { Vocabulary }

fn vocabulary_unless_refused(body: Str) -> Vocabulary? {
  xml = skos_file(body).replace("<rdf:RDF xmlns:rdf", "<rdf:RDF xml:base='http://m/' xmlns:rdf")
  skos.read_vocabulary(Rdf.read(xml)) catch _ { return none }
}

// LINK stands for the property, and FROM and TO for the relative URIs of its ends.
const miswritten_links: List<Text> = [
  "<LINK>TO</LINK>",
  "<LINK>the label of TO</LINK>",
  "<LINK>see: http://m/TO</LINK>",
  "<LINK>http://m/TO http://m/other</LINK>",
  "<LINK>http://m/TO&#160;</LINK>",
  "<LINK>&lt;http://m/TO></LINK>",
  "<LINK resource='TO'/>",
  "<LINK rdf:about='TO'/>",
  "<LINK rdf:about='TO'>label</LINK>",
  "<LINK rdf:nodeID='TO'/>",
  "<LINK><rdf:Bag><rdf:li rdf:resource='TO'/></rdf:Bag></LINK>",
  "<links><LINK rdf:resource='TO'/></links>",
  "<LINK rdf:resource='a'><rdf:Description rdf:about='TO'/></LINK>",
  "<LINK>http://m/TO <rdf:Description rdf:about='a'/></LINK>",
  "<related rdf:resource='a'><LINK rdf:resource='TO'/></related>",
  "<Concept rdf:about='FROM'><LINK rdf:resource='TO'/></Concept>",
  "<rdf:Description rdf:about='FROM' LINK='http://m/TO'/>",
  "</Concept><LINK rdf:resource='TO'/><Concept rdf:about='FROM'>",
]

test "no slip in a link lets a split term be replaced" {
  slip = each(miswritten_links)
  (from, property, to) = each(("old", "dct:isReplacedBy", "b"), ("b", "dct:replaces", "old"))
  link = slip.replace("LINK", property).replace("FROM", from).replace("TO", to)
  body = """
    {each("", "<Concept rdf:about='old'/>")}
    <Concept rdf:about='a'><dct:replaces rdf:resource='old'/></Concept>
    <Concept rdf:about='{from}'>{link}</Concept>
    """
  vocabulary = vocabulary_unless_refused(body) else return
  expect revision.fates_of(vocabulary, [Tag { uri: "http://m/old" }]) is [:queue(:split(_))]
}

test "no slip in a list lets a split term be replaced" {
  slip = each(
    "<rdf:Bag>FIRST http://m/b</rdf:Bag>",
    "<rdf:Bag>FIRST</rdf:Bag>http://m/b",
    "<rdf:Bag>FIRST</rdf:Bag><rdf:li rdf:resource='b'/>",
    "<rdf:Bag>FIRST<li rdf:resource='b'/></rdf:Bag>",
    "<rdf:Bag>FIRST<rdf:LI rdf:resource='b'/></rdf:Bag>",
    "<rdf:Bag>FIRST<rdf:li resource='b'/></rdf:Bag>",
    "<rdf:Bag>FIRST<rdf:li/></rdf:Bag>",
    "<rdf:Bag>FIRST<Concept rdf:about='b'/></rdf:Bag>",
    "<rdf:Bag>FIRST<dct:isReplacedBy rdf:resource='b'/></rdf:Bag>",
    "<rdf:Bag rdf:_2='http://m/b'>FIRST</rdf:Bag>",
    "<rdf:Bag><rdf:li>http://m/b <rdf:Description rdf:about='a'/></rdf:li></rdf:Bag>",
    "<rdf:Bag><rdf:li>http://m/b <rdf:Bag>FIRST</rdf:Bag></rdf:li></rdf:Bag>",
  )
  list = slip.replace("FIRST", "<rdf:li rdf:resource='a'/>")
  body = """
    <Concept rdf:about='a'/> <Concept rdf:about='b'/>
    <Concept rdf:about='old'><dct:isReplacedBy>{list}</dct:isReplacedBy></Concept>
    """
  vocabulary = vocabulary_unless_refused(body) else return
  expect revision.fates_of(vocabulary, [Tag { uri: "http://m/old" }]) is [:queue(:split(_))]
}

test "a label is never read as anything but its words" {
  slip = each(
    "<LABEL>wind<i>molen</i></LABEL>",
    "<LABEL rdf:parseType='Literal'>wind<i>molen</i></LABEL>",
    "<LABEL>wind<!-- sic -->molen</LABEL>",
    "<LABEL rdf:resource='labels/1'>windmolen</LABEL>",
    "<LABEL rdf:nodeID='first'>windmolen</LABEL>",
    "<LABEL rdf:value='windmolen'/>",
    "<LABEL rdf:parseType='Resource'><rdf:value>windmolen</rdf:value></LABEL>",
    "<LABEL><rdf:Alt><rdf:li>windmolen</rdf:li></rdf:Alt></LABEL>",
  )
  label = slip.replace("LABEL", each("prefLabel", "altLabel", "hiddenLabel"))
  vocabulary = vocabulary_unless_refused("<Concept rdf:about='a'>{label}</Concept>") else return
  expect vocabulary.terms[0].labels.map(it => it.text) == ["windmolen"]
}

test "a deprecated term stays current only if the value is false or blank" {
  word = each("yes", "TRUE", "2019-01-01", "-1")
  slip = each(
    "<owl:deprecated>{word}</owl:deprecated>",
    "<owl:deprecated value='{word}'/>",
    "<owl:deprecated rdf:resource='{word}'/>",
    "<owl:deprecated><rdf:value>{word}</rdf:value></owl:deprecated>",
  )
  vocabulary = vocabulary_unless_refused("<Concept rdf:about='a'>{slip}</Concept>") else return
  expect vocabulary.terms[0].status == :retired
}

fn refusal_of(body: Str) -> Text? {
  xml = skos_file("<Concept rdf:about='t:1'/>{body}")
  _ = skos.read_vocabulary(Rdf.read(xml)) catch skos.Refusal(refusal) { return refusal.message() }
  none
}

const core = "http://www.w3.org/2004/02/skos/core#"
const dcterms = "http://purl.org/dc/terms/"

table Known       | namespace: Str                   | local_name: Str {
  class           | "http://www.w3.org/1999/02/22-rdf-syntax-ns#" | "type"
  member          | "http://www.w3.org/1999/02/22-rdf-syntax-ns#" | "li"
  preferred_label | core                             | "prefLabel"
  other_label     | core                             | "altLabel"
  hidden_label    | core                             | "hiddenLabel"
  broader         | core                             | "broader"
  narrower        | core                             | "narrower"
  top_concept_of  | core                             | "topConceptOf"
  has_top_concept | core                             | "hasTopConcept"
  deprecated      | "http://www.w3.org/2002/07/owl#" | "deprecated"
  replaced_by     | dcterms                          | "isReplacedBy"
  replaces        | dcterms                          | "replaces"
}

// Returns a description for each of the places where RDF/XML can have a property.
fn uses_of(namespace: Str, local_name: Str) -> List<Text> {
  element = "<{local_name} xmlns='{namespace}' rdf:resource='t:2'/>"
  attribute = if namespace.is_empty() {
    "{local_name}='t:2'"
  } else {
    "xmlns:p='{namespace}' p:{local_name}='t:2'"
  }

  [
    "<Concept rdf:about='t:1'>{element}</Concept>",
    "<ConceptScheme rdf:about='s'>{element}</ConceptScheme>",
    "<rdf:Description rdf:about='t:3' {attribute}/>",
    "<Concept rdf:about='t:1'><related rdf:resource='t:3' {attribute}/></Concept>",
    "<Concept rdf:about='t:1'><note rdf:parseType='Resource'>{element}</note></Concept>",
    "<Concept rdf:about='t:1'><note {attribute}/></Concept>",
  ]
}

fn with_case_flipped(text: Str, places: [u8]) -> Text {
  var flipped = ""
  for at in 0..text.size {
    letter = text[at..at + 1]
    other = if letter == letter.lower_ascii() { letter.upper_ascii() } else { letter.lower_ascii() }
    flipped.add(if places.any(place => place % text.size == at) { other } else { letter })
  }

  flipped
}

test "a property that's read is refused by its name in any other case" (
  known: Known,
  in_namespace: List<u8>,
  in_name: List<u8>,
) {
  for namespace in [known.namespace, with_case_flipped(known.namespace, in_namespace)] {
    name = with_case_flipped(known.local_name, in_name)
    if namespace == known.namespace and name == known.local_name { continue }
    for body in uses_of(namespace, name) {
      expect refusal_of(body) is some(message) and message.starts_with("the property {name} ")
    }
  }
}

test "a replacement is refused by its name in any other namespace" (in_name: List<u8>) {
  for namespace in [
    "",
    core,
    "http://purl.org/dc/elements/1.1/",
    "https://purl.org/dc/terms/",
    "http://purl.org/dc/terms",
  ] {
    for name in ["isReplacedBy", "replaces"].map(it => with_case_flipped(it, in_name)) {
      for body in uses_of(namespace, name) {
        expect refusal_of(body) is some(message) and message.starts_with("the property {name} ")
      }
    }
  }
}

test "other names are passed over, and so is a quoted example" {
  (namespace, name) = each((dcterms, "isReplaceBy"), ("x:", "neverReplaces"), ("x:", "Broader"))
  for body in uses_of(namespace, name) { expect refusal_of(body) is none }

  example = "<example rdf:parseType='Literal'><replaces>t:2 <b/></replaces></example>"
  expect refusal_of("<Concept rdf:about='t:1'>{example}</Concept>") is none
}

table Content | xml: Str {
  element     | "<rdf:Description rdf:about='t:2'><note>text</note></rdf:Description>"
  text        | "t:3"
  quoted_text | "<![CDATA[t:3]]>"
  blank       | " &#160;\n"
  comment     | "<!-- t:3 -->"
}

type Contents = List<Content> where it.size <= 4

test "a link with an element in it is refused just if it has text too" (
  before: Contents,
  after: Contents,
) {
  contents = before + [Content.element] + after
  has_text = contents.has(:text) or contents.has(:quoted_text)
  inside = contents.map(it => it.xml).join("")
  for link in [
    "broader", "narrower", "topConceptOf", "hasTopConcept", "dct:isReplacedBy", "dct:replaces",
  ] {
    message = "<t:1> has both text and an element in its {link.trim_prefix("dct:")}"
    for attribute in [
      "", "rdf:resource='t:4'", "rdf:nodeID='n'", "rdf:parseType='Collection'",
      "rdf:parseType='Resource'", "rdf:parseType='Literal'",
    ] {
      body = "<Concept rdf:about='t:1'><{link} {attribute}>{inside}</{link}></Concept>"
      expect (refusal_of(body) == message) == has_text
    }
  }
}

// The faults stand in the file in the opposite order.
test "a file with several faults is refused for its form first, and then for its terms" {
  faults: List<(Text, Text)> = [
    ("<Broader rdf:resource='b'/>", "the property Broader"),
    ("<broader>b <Concept rdf:about='c'/></broader>", "both text and an element"),
    ("<links><broader rdf:resource='b'/></links>", "out of place"),
    ("<related><Concept/></related>", "a concept has no URI"),
    ("<dct:replaces>schaal</dct:replaces>", "replaces something without a URI"),
    ("<prefLabel rdf:resource='b'/>", "isn't plain text"),
  ]
  for at, (_, reason) in faults {
    body = faults[at..].reversed().map(it => it.0).join("")
    expect refusal_of("<Concept rdf:about='a'>{body}</Concept>") is some(message)
      and message.contains(reason)
  }
}
