// Vocabularies and records that the commands refuse. Refused sheets are in main_decisions.tests.
import server/scenarios { write_file }
import ./main { expect_refused, numbered, refs, thesaurus, update_command, with_files }
import ./samples { concept, skos_file }

fn expect_bad_vocabulary(body: Str, message: Str) {
  with_files(skos_file(body), () => {
    for command in ["audit terms", update_command] { expect_refused(command, ["terms: {message}"]) }
  })
}

test "a vocabulary that isn't there is refused" with scenarios {
  with_files(thesaurus(), () => expect_refused("audit other", ["other: no such file or folder"]))
}

test "a vocabulary without terms is refused" with scenarios {
  expect_bad_vocabulary("", "it has no SKOS concepts")
}

test "a property in the wrong case is refused" with scenarios {
  links = "<dct:isReplacedBy rdf:resource='t:5'/><dct:isreplacedBy rdf:resource='t:6'/>"
  expect_bad_vocabulary(
    concept("t:4", "schaal", "dish", links),
    "the property isreplacedBy in <http://purl.org/dc/terms/> has to be"
      + " isReplacedBy in <http://purl.org/dc/terms/>",
  )
}

test "a replaces in another namespace is refused" with scenarios {
  link = "<dc:replaces xmlns:dc='http://purl.org/dc/elements/1.1/' rdf:resource='t:4'/>"
  expect_bad_vocabulary(
    concept("t:4", "schaal", "dish", "<dct:isReplacedBy rdf:resource='t:5'/>")
      + concept("t:6", "dienschaal", "serving dish", link),
    "the property replaces in <http://purl.org/dc/elements/1.1/> has to be"
      + " replaces in <http://purl.org/dc/terms/>",
  )
}

test "a link with both text and an element is refused" with scenarios {
  link = "<dct:isReplacedBy>t:5 <rdf:Description rdf:about='t:6'/></dct:isReplacedBy>"
  expect_bad_vocabulary(
    concept("t:4", "schaal", "dish", link),
    "<t:4> has both text and an element in its isReplacedBy",
  )
}

test "a concept that stands directly in another is refused" with scenarios {
  link = "<dct:replaces rdf:resource='old'/>"
  expect_bad_vocabulary(
    "<Concept rdf:about='a'>{link}<Concept rdf:about='b'>{link}</Concept></Concept>",
    "<Concept> is out of place in <a>: descriptions and their properties have to alternate",
  )
}

test "a link in a wrapper is refused, with the concept that it's in" with scenarios {
  expect_bad_vocabulary(
    "<Concept rdf:about='a'><links><broader rdf:resource='b'/></links></Concept>",
    "<broader> is out of place in <a>: descriptions and their properties have to alternate",
  )
}

test "a label with markup in it is refused" with scenarios {
  expect_bad_vocabulary(
    "<Concept rdf:about='a'><prefLabel>CO<sub>2</sub>-meter</prefLabel></Concept>",
    "<a> has a label that isn't plain text",
  )
}

test "a deprecation that's neither true nor false is refused" with scenarios {
  expect_bad_vocabulary(
    "<Concept rdf:about='a'><owl:deprecated>ja</owl:deprecated></Concept>",
    "<a> has an owl:deprecated that's neither true nor false",
  )
}

test "broken records leave no output" with scenarios {
  with_files(thesaurus(), () => {
    write_file("broken", "<records><record>")
    expect_refused("update terms broken --out new", [
      "broken: ParseError: no element found: line 1, column 17",
    ])
  })
}

test "a tag with an element inside it is refused, with its record's id" with scenarios {
  objects = numbered([refs("t:7"), "<subject>wind<i>molen</i></subject>"])
  with_files(thesaurus(), objects, () => expect_refused(update_command, [
    "records: ValueError: a <subject> of record A-2 has an element inside it",
  ]))
}
