"""A check that rdf.py and records.py make before they parse a file."""
from xml.parsers import expat


def refuse_undefined(xml):
    """Fails if the file uses an entity that only its external DTD could define, since that's never read.
    ElementTree fails on one in text, but silently leaves it out of an attribute's value."""
    if not has_unread_dtd(xml):
        return

    # Expat insists on every entity if the file says that it stands alone, so its declaration is replaced.
    pieces = ['<?xml version="1.0" standalone="yes"?>']
    copier = expat.ParserCreate()
    copier.XmlDeclHandler = lambda *declaration: None
    copier.DefaultHandler = pieces.append
    copier.Parse(xml, True)
    try:
        expat.ParserCreate().Parse("".join(pieces), True)
    except expat.ExpatError as error:
        raise ValueError(f"line {error.lineno} has an entity that the file itself doesn't define") from None


def has_unread_dtd(xml):
    parser = expat.ParserCreate()
    parser.NotStandaloneHandler = lambda: False  # This answer makes the parser fail.
    try:
        parser.Parse(xml, True)
    except expat.ExpatError as error:
        return error.code == expat.errors.codes[expat.errors.XML_ERROR_NOT_STANDALONE]
    return False
