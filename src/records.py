"""Reads and rewrites the tags in a file of object records. records.stet declares the functions that Stet calls."""
import gc
import xml.etree.ElementTree as ET
from collections import namedtuple

import entities
import remainder
from parsing import parse_in_pieces
from stet import Record, Tag

# Looking for reference cycles among millions of new objects takes much of the time, and there are none.
gc.disable()

XML_URI = "http://www.w3.org/XML/1998/namespace"
LANG = "{" + XML_URI + "}lang"

# A record's element, each of its tags as an element, its parent and a Tag, and its titles' elements.
Found = namedtuple("Found", "element tags titles")


def read(xml):
    entities.refuse_unreadable(xml)
    return [
        Record(record.element.get("id"), [tag for _, _, tag in record.tags], title_of(record))
        for record in find_records(parse(xml))
    ]


def rewrite(xml, edits):
    document = parse(xml)
    records = find_records(document)
    removals = {}
    for edit in edits:
        record = records[edit.record]
        element, parent, old_tag = record.tags[edit.position]
        if edit.tag is None:
            removals.setdefault(parent, set()).add(element)
        else:
            replace_tag(element, old_tag, edit.tag)

    for parent, children in removals.items():
        remove_children(parent, children)
    return serialize(document)


def hash_remainder(xml, removals):
    return remainder.hash_of(xml, {(edit.record, edit.position) for edit in removals})


class DocumentBuilder(ET.TreeBuilder):
    """Keeps what ElementTree usually drops. The whole file goes inside one more element, which holds
    the comments around the root, and namespace declarations stay on as attributes."""

    def __init__(self):
        super().__init__(insert_comments=True, insert_pis=True)
        self.declarations = {}
        self.document = super().start("document", {})

    def doctype(self, name, public_id, system_id):
        # Entities that the file declares itself are already expanded, so only a reference is kept.
        if system_id is not None:
            kind = f'PUBLIC "{public_id}"' if public_id else "SYSTEM"
            quote = "'" if '"' in system_id else '"'
            self.document.set("doctype", f"<!DOCTYPE {name} {kind} {quote}{system_id}{quote}>")

    def start_ns(self, prefix, uri):
        self.declarations["xmlns:" + prefix if prefix else "xmlns"] = uri

    def start(self, name, attributes):
        if self.declarations:
            attributes = self.declarations | attributes
            self.declarations = {}
        return super().start(name, attributes)

    def close(self):
        self.end("document")
        return super().close()


def parse(xml):
    return parse_in_pieces(xml, ET.XMLParser(target=DocumentBuilder()))


def is_element(node):
    """Comments and processing instructions have a function for a name."""
    return isinstance(node.tag, str)


def is_declaration(attribute):
    return attribute == "xmlns" or attribute.startswith("xmlns:")


def has_name(element, local_name):
    return element.tag.rpartition("}")[2] == local_name


def find_records(document):
    """Returns the records in the file's order. A tag or a title belongs to the nearest record around it."""
    records = []
    root = next(filter(is_element, document))
    waiting = [(root, document, None, "")]
    while waiting:
        element, parent, record, language = waiting.pop()
        language = element.get(LANG, language)
        if has_name(element, "record"):
            record = Found(element, [], [])
            records.append(record)
        elif record and element.tag == record.element.tag.removesuffix("record") + "subject":
            record.tags.append((element, parent, read_tag(element, parent, record, language)))
        elif record and element.tag == record.element.tag.removesuffix("record") + "title":
            record.titles.append(element)
        if len(element) > 0:
            waiting += [(child, element, record, language) for child in reversed(element) if is_element(child)]

    if not records and not has_name(root, "records"):
        raise ValueError("it has no <record> elements")
    return records


def title_of(record):
    """Returns all the text in a record's first title. ElementTree's itertext would include its comments."""
    texts = []
    waiting = record.titles[:1]
    while waiting:
        node = waiting.pop()
        if isinstance(node, str):
            texts.append(node)
        elif is_element(node):
            texts.append(node.text or "")
            for child in reversed(node):
                waiting += [child.tail or "", child]
    return "".join(texts)


def read_tag(element, parent, record, language):
    label = element.text or ""
    is_qualified = parent is not record.element
    for child in element[:]:  # A slice is quicker to loop over than its element.
        if is_element(child):
            name = record.element.get("id", "without an id")
            raise ValueError(f"a <subject> of record {name} has an element inside it")
        label += child.tail or ""
        is_qualified = True

    for name in element.keys():
        if name != "ref" and name != LANG and not is_declaration(name):
            is_qualified = True
    return Tag(element.get("ref"), label, language, element.get("scheme", ""), is_qualified)


def replace_tag(element, old_tag, tag):
    element.set("ref", tag.uri)
    if tag.language != old_tag.language:
        element.set(LANG, tag.language)
    if tag.label != old_tag.label:
        element.text = tag.label
        for comment in element:
            comment.tail = None


def remove_children(parent, removed):
    """Keeps the text around each removed child, apart from the child's own indentation."""
    kept = []
    for child in parent:
        if child not in removed:
            kept.append(child)
        elif kept:
            kept[-1].tail = join_text(kept[-1].tail or "", child.tail or "")
        else:
            parent.text = join_text(parent.text or "", child.tail or "")
    parent[:] = kept


def join_text(before, after):
    is_layout = not (before + after).strip(" \t\n")
    return after if is_layout and after else before + after  # The only space may be between two words.


def restore_prefixes(root):
    """Turns each {uri}name back into prefix:name, since ElementTree would make up its own prefixes."""
    waiting = [(root, {"xml": XML_URI})]
    while waiting:
        element, scope = waiting.pop()
        has_prefixed_attribute = False
        for name, value in element.items():
            if name.startswith("{"):
                has_prefixed_attribute = True
            elif is_declaration(name):
                scope = scope | {name[len("xmlns:"):]: value}

        element.tag = with_prefix(element.tag, scope, may_use_default=True)
        if has_prefixed_attribute:
            element.attrib = {with_prefix(name, scope, may_use_default=False): value for name, value in element.items()}
        if len(element) > 0:
            waiting += [(child, scope) for child in element if is_element(child)]


def with_prefix(name, scope, may_use_default):
    if not name.startswith("{"):
        return name
    uri, _, local_name = name[1:].rpartition("}")
    if may_use_default and scope.get("") == uri:
        return local_name
    return next(f"{prefix}:{local_name}" for prefix in scope if prefix and scope[prefix] == uri)


def serialize(document):
    lines = ['<?xml version="1.0" encoding="UTF-8"?>']
    for node in document:
        if is_element(node):
            restore_prefixes(node)
            if "doctype" in document.attrib:
                lines.append(document.get("doctype"))
        # ElementTree writes a carriage return as it is, and a reader would take it for a line break.
        lines.append(ET.tostring(node, encoding="unicode").replace("\r", "&#13;"))
    return "\n".join([*lines, ""]).encode()
