"""A check that rdf.py and records.py make before they parse a file."""
from xml.etree.ElementTree import ParseError
from xml.parsers import expat


def refuse_unreadable(xml):
    """Fails if the file has an entity that ElementTree would silently lose."""
    system_ids = []
    parser = expat.ParserCreate()
    parser.SetParamEntityParsing(expat.XML_PARAM_ENTITY_PARSING_ALWAYS)  # It reports them, and fetches nothing.
    parser.StartDoctypeDeclHandler = lambda name, system_id, *rest: system_ids.append(system_id)
    parser.EntityDeclHandler = check_declaration
    parser.SkippedEntityHandler = refuse_parameter
    try:
        parser.Parse(xml, True)
    except expat.ExpatError as error:
        raise ParseError(error) from None

    if any(system_id is not None for system_id in system_ids):
        refuse_undefined(xml)


def check_declaration(name, is_parameter, value, base, system_id, public_id, notation):
    refuse_parameter(name, is_parameter)
    if notation is not None:  # It's never expanded, so only the DOCTYPE says which file it stands for.
        raise ValueError(f"its DOCTYPE has the unparsed entity {name}, which isn't supported")


def refuse_parameter(name, is_parameter):
    """ElementTree skips what a parameter entity declares, and every declaration after it."""
    if is_parameter:
        raise ValueError(f"its DOCTYPE has the parameter entity %{name};, which isn't supported")


def refuse_undefined(xml):
    """Fails if the file uses an entity that only its external DTD could define, since that's never read.
    ElementTree fails on one in text, but silently leaves it out of an attribute's value."""
    # Expat insists on every entity if the file says that it stands alone, so its declaration is replaced.
    pieces = ['<?xml version="1.0" standalone="yes"?>']
    copier = expat.ParserCreate()
    copier.XmlDeclHandler = lambda *declaration: None
    copier.DefaultHandler = pieces.append
    copier.Parse(xml, True)
    try:
        expat.ParserCreate().Parse("".join(pieces), True)
    except expat.ExpatError as error:
        raise ValueError(f"line {error.lineno} has an entity that the file itself doesn't define") from None
