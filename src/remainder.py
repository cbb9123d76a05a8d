"""Hashes all of a records file that an update mustn't change. It takes the parser's events, and shares
no code with records.py, so that it sees whatever that loses in building a tree or in writing it."""
import hashlib
import itertools
import re
from xml.parsers import expat

EDITABLE_ATTRIBUTES = ("ref", "http://www.w3.org/XML/1998/namespace}lang")
SPACES = re.compile("[ \t\n]+")


def hash_of(xml, removals):
    """`removals` has the record and position of each tag that's to be taken as gone."""
    hasher = Hasher(removals)
    parser = expat.ParserCreate(namespace_separator="}")
    parser.buffer_text = True
    parser.StartDoctypeDeclHandler = hasher.set_doctype
    parser.StartElementHandler = hasher.start
    parser.EndElementHandler = hasher.end
    parser.CharacterDataHandler = hasher.add_text
    parser.StartNamespaceDeclHandler = lambda *declaration: hasher.declarations.append(declaration)
    parser.CommentHandler = lambda text: hasher.add("comment", text)
    parser.ProcessingInstructionHandler = lambda *parts: hasher.add("instruction", parts)
    parser.Parse(xml, True)

    hasher.add("doctype", hasher.doctype)  # Its place among the opening comments isn't kept.
    return hasher.hash.hexdigest()


class Hasher:
    def __init__(self, removals):
        self.removals = removals
        self.hash = hashlib.sha256()
        self.doctype = None
        self.declarations = []
        self.texts = []
        self.fixed = 0  # How many of the texts stand before a tag that stays.
        self.gap = None  # How many stand before the tag that was just removed.
        self.is_in_tag = False
        self.record_numbers = itertools.count()
        # For each open element, whether it's a record, a tag's name there, and the places of its record's next tags.
        self.scopes = [(False, None, None)]

    def set_doctype(self, name, system_id, public_id, has_subset):
        if system_id is not None:
            self.doctype = (name, system_id, public_id or "")

    def add(self, *event):
        if self.gap is not None:
            if self.is_in_tag:  # What's in a removed tag goes with it.
                return
            self.close_gap()
        text = "".join(self.texts)
        self.texts.clear()
        self.fixed = 0
        is_record, _, _ = self.scopes[-1]
        if text and is_record:  # A removed tag takes its indentation with it.
            text = SPACES.sub(" ", text)
        self.hash.update(f"{text}\0{event}\0".encode())

    def close_gap(self):
        """Drops a removed tag's indentation, if only layout stands on both sides of it."""
        if len(self.texts) > self.gap and SPACES.fullmatch("".join(self.texts[self.fixed:])):
            del self.texts[self.fixed:self.gap]
        self.gap = None

    def add_text(self, text):
        if not self.is_in_tag:
            self.texts.append(text)

    def start(self, name, attributes):
        _, tag_name, places = self.scopes[-1]
        if name == tag_name:
            if self.gap is not None:
                self.close_gap()
            if next(places) in self.removals:
                self.gap = len(self.texts)
            else:
                self.fixed = len(self.texts)
            self.is_in_tag = True
            for attribute in EDITABLE_ATTRIBUTES:
                attributes.pop(attribute, None)
            if attributes:
                self.add("tag", attributes)
        else:
            self.add("start", name, attributes, self.declarations)
            is_record = name == "record" or name.endswith("}record")
            if is_record:
                tag_name = name.removesuffix("record") + "subject"
                places = zip(itertools.repeat(next(self.record_numbers)), itertools.count())
            self.scopes.append((is_record, tag_name, places))
        self.declarations.clear()

    def end(self, name):
        if self.is_in_tag:  # A tag has no elements inside it.
            self.is_in_tag = False
        else:
            self.add("end")
            self.scopes.pop()
