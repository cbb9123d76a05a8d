"""Turns RDF/XML into statements. rdf.stet declares the function that Stet calls."""
import functools
import gc
import itertools
import xml.etree.ElementTree as ET

import entities
from parsing import parse_in_pieces
from stet import Document, Name, Statement
from uris import resolve

# Looking for reference cycles among millions of new objects takes much of the time, and there are none.
gc.disable()

RDF_URI = "http://www.w3.org/1999/02/22-rdf-syntax-ns#"
RDF = "{" + RDF_URI + "}"
XML = "{http://www.w3.org/XML/1998/namespace}"
MEMBERS = (RDF + "li", RDF + "_")


def read(xml):
    entities.refuse_unreadable(xml)
    root = parse_in_pieces(xml, ET.XMLParser())
    if root.tag != RDF + "RDF":
        raise ValueError("the outermost element isn't rdf:RDF")
    return Reader(root).read_all()


@functools.cache  # A file has few names, and uses them millions of times.
def uri_of(name):
    """ElementTree writes a name as {namespace}local, and RDF just joins the two."""
    return name.removeprefix("{").replace("}", "", 1)


def parts_of(name):
    namespace, _, local_name = name.removeprefix("{").rpartition("}")
    return Name(namespace, local_name)


def scope_of(element, base, language):
    """Returns the base URI and the language that hold inside an element."""
    if XML + "base" in element.attrib:
        base = resolve(base, element.get(XML + "base").strip())
    return base, element.get(XML + "lang", language)


def has_only_attributes(element):
    """Whether a property says something, but not in its text. RDF makes that a node, and not an empty literal."""
    if element.text and not element.text.isspace():
        return False
    return any(name != RDF + "datatype" and not name.startswith(XML) for name in element.keys())


def is_mixed(element):
    """Whether it has both an element and text that isn't blank directly inside it."""
    if len(element) == 0:
        return False
    return any(text and not text.isspace() for text in [element.text, *(child.tail for child in element)])


def has_stray_member(element):
    """Whether something in a node looks like a member of a list, but isn't one."""
    return is_mixed(element) or any(
        child.tag != RDF + "li" and child.tag.rpartition("}")[2].lower() == "li" for child in element
    )


class Reader:
    """Nested nodes wait in a list, so that a deep hierarchy can't overflow Python's stack."""

    def __init__(self, root):
        self.statements = []
        self.property_names = {}  # A set that keeps its order. Stet checks each name for slips.
        self.waiting = []
        self.blank_numbers = itertools.count(1)
        base, language = scope_of(root, "", "")
        for element in root:
            self.add_node(element, base, language)

    def read_all(self):
        for element, subject, base, language in self.waiting:  # It grows as nested nodes are met.
            self.read_attributes(element, subject, base, language)
            for child in element:
                self.read_property(child, subject, *scope_of(child, base, language))
            if subject.startswith("_:") and has_stray_member(element):
                # It stands as a member without a URI, or a list of two successors would seem to have one.
                self.add(subject, RDF_URI + "li", subject)
        return Document(self.statements, [parts_of(name) for name in self.property_names])

    def add(self, subject, predicate, node, nested=False, mixed=False):
        self.statements.append(Statement(subject, predicate, node, False, "", nested, mixed))

    def add_literal(self, subject, predicate, text, language, mixed=False):
        self.statements.append(Statement(subject, predicate, text, True, language, False, mixed))

    def blank_name(self, element):
        # An rdf:nodeID can't begin with a digit, so it never meets one of these numbers.
        return "_:" + (element.get(RDF + "nodeID") or str(next(self.blank_numbers)))

    def add_node(self, element, base, language):
        base, language = scope_of(element, base, language)
        if RDF + "about" in element.attrib:
            subject = resolve(base, element.get(RDF + "about").strip())
        elif RDF + "ID" in element.attrib:
            subject = resolve(base, "#" + element.get(RDF + "ID"))
        else:
            subject = self.blank_name(element)

        if element.tag != RDF + "Description":
            self.add(subject, RDF_URI + "type", uri_of(element.tag))
        self.waiting.append((element, subject, base, language))
        return subject

    def read_attributes(self, element, subject, base, language):
        for name, value in element.attrib.items():
            self.property_names[name] = None
            if name == RDF + "type":
                self.add(subject, uri_of(name), resolve(base, value))
            elif name.startswith(MEMBERS) or (name.startswith("{") and not name.startswith((RDF, XML))):
                self.add_literal(subject, uri_of(name), value, language)

    def read_property(self, element, subject, base, language):
        self.property_names[element.tag] = None
        predicate = uri_of(element.tag)
        parse_type = element.get(RDF + "parseType")
        if RDF + "resource" in element.attrib:
            target = resolve(base, element.get(RDF + "resource").strip())
            self.add(subject, predicate, target)
            self.read_attributes(element, target, base, language)
            self.read_nodes(element, subject, predicate, base, language)  # There should be none.
        elif parse_type == "Resource" or RDF + "nodeID" in element.attrib:
            target = self.blank_name(element)
            self.add(subject, predicate, target, nested=len(element) > 0, mixed=is_mixed(element))
            self.waiting.append((element, target, base, language))
        elif len(element) > 0 and parse_type != "Literal":
            self.read_nodes(element, subject, predicate, base, language)
        elif has_only_attributes(element) and parse_type != "Literal":
            self.add(subject, predicate, self.blank_name(element))
            # These attributes make no statements, but one of them may be a miswritten link.
            self.property_names.update(dict.fromkeys(element.keys()))
        else:
            self.add_literal(subject, predicate, "".join(element.itertext()), language, is_mixed(element))

    def read_nodes(self, element, subject, predicate, base, language):
        """Each node in a property gets a statement, so a list of successors is a split."""
        mixed = is_mixed(element)
        for child in element:
            self.add(subject, predicate, self.add_node(child, base, language), nested=True, mixed=mixed)
