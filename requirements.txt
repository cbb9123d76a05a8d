# The glue uses only Python's standard library.
# files: src/entities.py src/parsing.py src/remainder.py src/uris.py
