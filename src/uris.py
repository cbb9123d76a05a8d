"""Resolves a relative URI as RFC 3986 does. Python's urljoin won't do: it ignores a base whose scheme it
doesn't know, and drops an empty segment, query or fragment, each of which makes a different URI."""
import re

# The scheme, authority, path, query and fragment. Each keeps its punctuation, and is empty if it's absent.
PARTS = re.compile(r"([A-Za-z][A-Za-z0-9+.-]*:|)(//[^/?#]*|)([^?#]*)([^#]*)(.*)", re.DOTALL)


def resolve(base, reference):
    if not base:
        return reference
    scheme, authority, path, query, fragment = PARTS.match(reference).groups()
    if scheme:
        return reference

    base_scheme, base_authority, base_path, base_query, _ = PARTS.match(base).groups()
    if not authority and not path:
        return base_scheme + base_authority + base_path + (query or base_query) + fragment
    if not authority and not path.startswith("/"):
        folder = "/" if base_authority and not base_path else base_path[: base_path.rfind("/") + 1]
        path = folder + path
    return base_scheme + (authority or base_authority) + without_dots(path) + query + fragment


def without_dots(path):
    first, *segments = re.sub(r"^(\.\.?(/|$))+", "", path).split("/")
    kept = [first]
    for segment in segments:
        if segment == "..":
            del kept[-1:]
        elif segment != ".":
            kept.append("/" + segment)
    if segments and segments[-1] in (".", ".."):
        kept.append("/")
    return "".join(kept)
