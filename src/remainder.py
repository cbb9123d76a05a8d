"""Hashes all of a records file that an update mustn't change. It takes the parser's events, and shares
no code with records.py, so that it sees whatever that loses in building a tree or in writing it."""
import hashlib
import re
from xml.parsers import expat

EDITABLE_ATTRIBUTES = ("ref", "http://www.w3.org/XML/1998/namespace}lang")
SPACES = re.compile("[ \t\n]+")


def hash_of(xml):
    hasher = Hasher()
    parser = expat.ParserCreate(namespace_separator="}")
    parser.buffer_text = True
    parser.StartDoctypeDeclHandler = hasher.set_doctype
    parser.StartElementHandler = hasher.start
    parser.EndElementHandler = hasher.end
    parser.CharacterDataHandler = hasher.add_text
    parser.StartNamespaceDeclHandler = lambda *declaration: hasher.declarations.append(declaration)
    parser.CommentHandler = lambda text: hasher.add("comment", text)
    parser.ProcessingInstructionHandler = lambda *parts: hasher.add("instruction", parts)
    parser.Parse(xml, True)

    hasher.add("doctype", hasher.doctype)  # Its place among the opening comments isn't kept.
    return hasher.hash.hexdigest()


class Hasher:
    def __init__(self):
        self.hash = hashlib.sha256()
        self.doctype = None
        self.declarations = []
        self.texts = []
        self.is_in_tag = False
        self.scopes = [(False, None)]  # For each open element, whether it's a record, and a tag's name there.

    def set_doctype(self, name, system_id, public_id, has_subset):
        if system_id is not None:
            self.doctype = (name, system_id, public_id or "")

    def add(self, *event):
        text = "".join(self.texts)
        self.texts.clear()
        is_record, _ = self.scopes[-1]
        if text and is_record:  # A removed tag takes its indentation with it.
            text = SPACES.sub(" ", text)
        self.hash.update(f"{text}\0{event}\0".encode())

    def add_text(self, text):
        if not self.is_in_tag:
            self.texts.append(text)

    def start(self, name, attributes):
        _, tag_name = self.scopes[-1]
        if name == tag_name:
            self.is_in_tag = True
            for attribute in EDITABLE_ATTRIBUTES:
                attributes.pop(attribute, None)
            if attributes:
                self.add("tag", attributes)
        else:
            self.add("start", name, attributes, self.declarations)
            is_record = name == "record" or name.endswith("}record")
            self.scopes.append((is_record, name.removesuffix("record") + "subject" if is_record else tag_name))
        self.declarations.clear()

    def end(self, name):
        if self.is_in_tag:  # A tag has no elements inside it.
            self.is_in_tag = False
        else:
            self.add("end")
            self.scopes.pop()
