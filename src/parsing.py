"""Parses a file of any size, for rdf.py and records.py."""

# Expat's buffer can't grow past 1 GiB, however much memory is free. But small pieces would be slow on a long comment
# or attribute, which it scans from the start with each one.
PIECE_BYTES = 64 * 2**20


def parse_in_pieces(xml, parser):
    view = memoryview(xml)
    for start in range(0, len(view), PIECE_BYTES):
        parser.feed(view[start : start + PIECE_BYTES])
    return parser.close()
