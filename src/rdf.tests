import url

// Returns a line for each statement. The prefix x stands for "x:", to keep the lines short.
fn lines_of(body: Str, root_attributes: Str = "") -> List<Text> {
  rdf = "http://www.w3.org/1999/02/22-rdf-syntax-ns#"
  Rdf.read("<rdf:RDF xmlns:rdf='{rdf}' xmlns:x='x:' {root_attributes}>{body}</rdf:RDF>").statements
    .map(it => "{it.subject} {it.predicate.trim_prefix(rdf)} {it.object}@{it.language}")
}

test "a node's name is its type, and its properties are links or literals" {
  expect lines_of(`<x:Term rdf:about="a"><x:up rdf:resource="b"/><x:name>café</x:name></x:Term>`)
    == ["a type x:Term@", "a x:up b@", "a x:name café@"]
  expect lines_of(`<rdf:Description rdf:about="a" rdf:type="x:Term" x:name="mill"/>`)
    == ["a type x:Term@", "a x:name mill@"]
}

test "a language is inherited until it's overridden" {
  body = """
    <rdf:Description rdf:about="a" xml:lang="nl">
      <x:name>molen</x:name> <x:name xml:lang="en">mill</x:name> <x:name xml:lang="">M</x:name>
    </rdf:Description>
    """
  expect lines_of(body) == ["a x:name molen@nl", "a x:name mill@en", "a x:name M@"]
}

test "a relative URI starts from xml:base" {
  body = """
    <rdf:Description xml:base="https://m.example/t/" rdf:about="a"><x:up rdf:resource="../b"/>
    </rdf:Description>
    <rdf:Description xml:base="urn:m" rdf:ID="c"><x:up rdf:resource="urn:d"/></rdf:Description>
    """
  expect lines_of(body)
    == ["https://m.example/t/a x:up https://m.example/b@", "urn:m#c x:up urn:d@"]
}

test "a base counts whatever its scheme" {
  expect lines_of(`<x:Term rdf:about="7"/>`, `xml:base="ark:/1/"`) == ["ark:/1/7 type x:Term@"]
}

table Segment | written: Str {
  word        | "t"
  number      | "7"
  empty       | ""
  same        | "."
  parent      | ".."
}

fn path_of(segments: [Segment]) -> Text { segments.map(it => it.written).join("/") }

test "a relative URI comes out as the url library resolves it" (
  folders: List<Segment>,
  segments: List<Segment>,
) {
  path = path_of(segments).trim_chars("/")
  for root in ["https://m.example/a", "ark:/1", "x-museum://m/a", "info:m/a"] {
    for base in [root, "{root}/{path_of(folders)}", "{root}/?v=2#top"] {
      for reference in [path, "{path}#", "{path}?", "/t/{path}?q#f", "//n.example/{path}"] {
        // There's no answer if a URI without a host would get a path that begins with //.
        expected = url.resolve(base, reference) else continue
        expect lines_of("<x:Term rdf:about='{reference}'/>", "xml:base='{base}'")
          == ["{expected} type x:Term@"]
      }
    }
  }
}

test "space around a URI isn't part of it" {
  expect lines_of(`<rdf:Description rdf:about=" a "><x:up rdf:resource=" b "/></rdf:Description>`)
    == ["a x:up b@"]
  expect lines_of(`<x:Term rdf:about="a"/>`, `xml:base=" http://m "`) == ["http://m/a type x:Term@"]
}

test "the root's base and language hold for the whole file" {
  body = `<rdf:Description rdf:about="a"><x:up rdf:resource="b" x:name="molen"/></rdf:Description>`
  expect lines_of(body, `xml:base="https://m.example/" xml:lang="nl"`)
    == ["https://m.example/a x:up https://m.example/b@", "https://m.example/b x:name molen@nl"]
}

test "nodes can be nested, listed or unnamed" {
  body = """
    <rdf:Description rdf:about="a">
      <x:next rdf:parseType="Collection">
        <rdf:Description rdf:about="b" x:name="B"/> <rdf:Description rdf:about="c"/>
      </x:next>
      <x:note rdf:parseType="Resource"><x:name>N</x:name></x:note>
    </rdf:Description>
    """
  expect lines_of(body)
    == ["a x:next b@", "a x:next c@", "a x:note _:1@", "b x:name B@", "_:1 x:name N@"]
}

test "deep nesting is read to the end" {
  opening = "<rdf:Description><x:up>".repeat(3000)
  expect lines_of(opening + "</x:up></rdf:Description>".repeat(3000)).size == 3000
}

test "what isn't RDF is refused" {
  expect Rdf.read("<records/>") fails glue.LibraryError {
    message: "ValueError: the outermost element isn't rdf:RDF",
  }

  expect Rdf.read(
    each("", "<a>", "<?xml version='1.0' encoding='nope'?><a/>")
  ) fails glue.LibraryError { .. }
}

test "an external entity isn't fetched" {
  expect Rdf.read("<!DOCTYPE a [<!ENTITY e SYSTEM 'secret'>]><a>&e;</a>") fails glue.LibraryError {
    message: "ParseError: undefined entity &e;: line 1, column 45",
  }
}

test "an entity from an external DTD isn't dropped from a URI" {
  xml = "<!DOCTYPE a SYSTEM 'names.dtd'>\n<a about='&terms;1'/>"
  expect Rdf.read(xml) fails glue.LibraryError {
    message: "ValueError: line 2 has an entity that the file itself doesn't define",
  }
}
