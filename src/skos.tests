import random
import ./facts { Node, list_xml, uri_for }
import ./rdf { Rdf }
import ./samples { skos_file }

fn terms_of(body: Str) -> List<Term> { read_vocabulary(Rdf.read(skos_file(body))).terms }

test "a link counts once, whichever ends state it" {
  body = """
    <Concept rdf:about="a"><narrower rdf:resource="b"/><narrower rdf:resource="c"/></Concept>
    <Concept rdf:about="b"><broader rdf:resource="a"/><dct:isReplacedBy> c </dct:isReplacedBy></Concept>
    <Concept rdf:about="c"><dct:replaces rdf:resource="b"/></Concept>
    """
  expect terms_of(body) == [
    Term { uri: "a", status: :current },
    Term { uri: "b", status: :retired, broader: [0], successors: [2] },
    Term { uri: "c", status: :current, broader: [0] },
  ]
}

test "a split is seen when it's stated in different places, or leads to a missing term" {
  body = """
    <Concept rdf:about="a"><dct:isReplacedBy rdf:resource="gone"/></Concept>
    <Concept rdf:about="b"><dct:replaces rdf:resource="a"/></Concept>
    """
  expect terms_of(body) == [
    Term { uri: "a", status: :retired, successors: [2, 1] },
    Term { uri: "b", status: :current },
    Term { uri: "gone", status: :missing },
  ]
}

test "a deleted term is retired if another says that it replaces it" {
  expect terms_of(`<Concept rdf:about="a"><dct:replaces rdf:resource="old"/></Concept>`)[1]
    == Term { uri: "old", status: :retired, is_deleted: true, successors: [0] }
}

test "deprecated retires a term only if it's true" {
  (value, is_retired) =
    each(("true", true), (" 1 ", true), ("false", false), ("0", false), ("", false))
  found =
    terms_of(`<Concept rdf:about="a"><owl:deprecated>` + value + "</owl:deprecated></Concept>")
  expect (found[0].status == :retired) == is_retired
}

test "labels are gathered from every description, tidied, and dropped if blank" {
  body = """
    <rdf:Description rdf:about="a"><prefLabel xml:lang="EN-GB"> post
      mill </prefLabel><prefLabel xml:lang="nl"> </prefLabel></rdf:Description>
    <Concept rdf:about="a"><altLabel xml:lang="nl">standerdmolen</altLabel></Concept>
    """
  [term] = terms_of(body) else panic("there's one term")
  expect term.labels == [
    Label { text: "post mill", language: "en-gb", is_preferred: true },
    Label { text: "standerdmolen", language: "nl", is_preferred: false },
  ]
  expect term.title() == "post mill <a>" and term.preferred_label("nl") is none
}

test "a scheme isn't a term" {
  scheme = `<ConceptScheme rdf:about="s"><dct:replaces rdf:resource="t"/></ConceptScheme>`
  expect terms_of(scheme + `<Concept rdf:about="a"/>`).map(it => it.uri) == ["a"]
  expect terms_of(scheme) fails Refusal.no_terms
}

test "the vocabulary's schemes are what it types as one and gives a URI" {
  body = """
    <ConceptScheme rdf:about="s"/> <ConceptScheme/> <Collection rdf:about="group"/>
    <rdf:Description rdf:about="t"><rdf:type rdf:resource="{skos}ConceptScheme"/></rdf:Description>
    <Concept rdf:about="a"><topConceptOf rdf:resource="u"/><inScheme rdf:resource="u"/></Concept>
    """
  expect read_vocabulary(Rdf.read(skos_file(body))).schemes.keys() == ["s", "t"]
}

test "a collection that replaces a term counts toward a split" {
  body = """
    <Concept rdf:about="a"><dct:isReplacedBy rdf:resource="b"/></Concept> <Concept rdf:about="b"/>
    <Collection rdf:about="group"><dct:replaces rdf:resource="a"/></Collection>
    """
  found = terms_of(body)
  expect found[0].successors == [1, 2] and found[2] == Term { uri: "group", status: :missing }
}

test "a collection counts toward the split of a deleted term, whichever comes first" {
  concept = `<Concept rdf:about="a"><dct:replaces rdf:resource="old"/></Concept>`
  group = `<Collection rdf:about="group"><dct:replaces rdf:resource="old"/></Collection>`
  deleted = terms_of(each(concept + group, group + concept))[1]
  expect deleted.uri == "old" and deleted.successors.sorted() == [0, 2]
}

test "a collection doesn't become a term by being replaced" {
  body = """
    <Concept rdf:about="a"><dct:replaces rdf:resource="group"/></Concept> <Concept rdf:about="b"/>
    <Collection rdf:about="group"><dct:isReplacedBy rdf:resource="b"/></Collection>
    """
  expect terms_of(body).map(it => it.uri) == ["a", "b"]
}

test "a collection's broader link counts, whichever end states it" {
  (in_concept, in_group) =
    each((`<narrower rdf:resource="group"/>`, ""), ("", `<broader rdf:resource="a"/>`))
  body = """
    <Concept rdf:about="a">{in_concept}</Concept>
    <Collection rdf:about="group">{in_group}</Collection>
    """
  expect terms_of(body)[1] == Term { uri: "group", status: :missing, broader: [0] }
}

test "a replaced term keeps its labels, even if the file says nothing else about it" {
  body = """
    <rdf:Description rdf:about="old"><prefLabel xml:lang="nl">kast</prefLabel></rdf:Description>
    <Concept rdf:about="a"><dct:replaces rdf:resource="old"/></Concept>
    """
  expect terms_of(body)[1].title() == "kast <old>"
}

test "a concept needs a URI" {
  expect terms_of(each("<Concept/>", `<Concept rdf:about=""/>`)) fails Refusal.term_without_uri
}

test "a top concept needs a URI too" {
  body = each(
    `<rdf:Description><topConceptOf rdf:resource="s"/></rdf:Description>`,
    "<ConceptScheme><hasTopConcept rdf:parseType='Resource'><prefLabel>bank</prefLabel>"
      + "</hasTopConcept></ConceptScheme>",
  )
  expect terms_of(body) fails Refusal.term_without_uri
}

test "an empty hasTopConcept names nothing, and a misplaced one isn't refused" {
  link = each("<hasTopConcept/>", `<links><hasTopConcept rdf:resource="a"/></links>`)
  body = """
    <rdf:Description rdf:about=""><prefLabel>this file</prefLabel>{link}</rdf:Description>
    <Concept rdf:about="a"/>
    """
  expect terms_of(body).map(it => it.uri) == ["a"]
}

test "a replacement that doesn't name the old term is refused, since it could hide a split" {
  link = each(
    `<dct:replaces resource="old"/>`,
    `<dct:replaces><rdf:Bag><rdf:li resource="old"/></rdf:Bag></dct:replaces>`,
    "<dct:replaces><rdf:Bag/></dct:replaces>",
  )
  body = """
    <Concept rdf:about="a"><dct:replaces rdf:resource="old"/></Concept>
    <Concept rdf:about="b">{link}</Concept>
    """
  expect terms_of(body) fails Refusal.replaces_without_uri("b")
}

test "a replacement that names the old term by its label is refused" {
  body = """
    <Concept rdf:about="old"><prefLabel>schaal</prefLabel></Concept>
    <Concept rdf:about="a"><dct:replaces rdf:resource="old"/></Concept>
    <Concept rdf:about="b"><dct:replaces>schaal</dct:replaces></Concept>
    """
  expect terms_of(body) fails Refusal.replaces_without_uri("b")
  expect terms_of(body.replace(">schaal</dct", ">old</dct"))[0].successors == [1, 2]
}

test "a scheme may say in words what it replaces" {
  scheme =
    `<ConceptScheme rdf:about="s"><dct:replaces>the card index</dct:replaces></ConceptScheme>`
  expect terms_of(scheme + `<Concept rdf:about="a"/>`).map(it => it.uri) == ["a"]
}

test "markup is accepted in a note, and in a label that's declared a literal" {
  body = """
    <Concept rdf:about="a"><scopeNote>Zie <i>meter</i></scopeNote><altLabel rdf:datatype="string"/>
      <prefLabel rdf:parseType="Literal">CO<sub>2</sub>-meter</prefLabel></Concept>
    """
  expect terms_of(body).map(it => it.title()) == ["CO2-meter <a>"]
}

test "a broader link with a misspelled attribute isn't taken for an empty one" {
  found = terms_of(`<Concept rdf:about="a"><broader resource="b"/><narrower about="c"/></Concept>`)
  expect found.map(it => it.status) == [:current, :missing, :missing]
}

const listing_links: List<Text> = ["broader", "narrower", "dct:isReplacedBy", "dct:replaces"]

fn terms_with(links: Str) -> List<Term> {
  terms_of("<Concept rdf:about='term:0'>{links}</Concept>")
}

test "a list reads as a link to each of its members, in their place" (
  first: Node,
  others: List<Node>,
  seed: u64,
) {
  var rng = random.new(seed)
  members: List<Node> = [first] + others
  for name in listing_links {
    plain = members.map(to => "<{name} rdf:resource='{uri_for(to)}'/>").join("")
    last = "<{name} rdf:resource='last'/>"
    expect terms_with(list_xml(name, members, edit rng) + last) == terms_with(plain + last)
  }
}

test "a list that's empty, has a URI or stands elsewhere is a missing term" {
  member = "<rdf:li rdf:resource='b'/>"
  (link, uri) = each(
    ("<broader><rdf:Bag/></broader>", "_:1"),
    ("<broader><rdf:Bag rdf:about='list'>MEMBER</rdf:Bag></broader>", "list"),
    ("<broader><rdf:Seq rdf:ID='list'>MEMBER</rdf:Seq></broader>", "#list"),
    ("<broader><rdf:Description>MEMBER</rdf:Description></broader>", "_:1"),
    ("<broader rdf:nodeID='n'/><note><rdf:Bag rdf:nodeID='n'>MEMBER</rdf:Bag></note>", "_:n"),
  )
  expect terms_with(link.replace("MEMBER", member))[1..] == [Term { uri, status: :missing }]
}

test "a list of top concepts makes no terms" {
  top = "<rdf:Description rdf:about='b'><prefLabel>bank</prefLabel></rdf:Description>"
  expect terms_with("<hasTopConcept><rdf:Bag><rdf:li>{top}</rdf:li></rdf:Bag></hasTopConcept>").size
    == 1
}
