"""Writes input files for the scripts beside this one, runs the built program on them, and reads what it wrote."""
import csv
import os
import subprocess
import sys
import xml.etree.ElementTree as ET

RETIRED = "<owl:deprecated>true</owl:deprecated>"

csv.field_size_limit(sys.maxsize)  # A long loop is described in a single cell.


def link(name, uri):
    return f'<{name} rdf:resource="{uri}"/>'


def concept(uri, body, is_labeled=True):
    labels = "".join(f'<prefLabel xml:lang="{code}">{code} {uri}</prefLabel>' for code in ("nl", "en"))
    return f'<Concept rdf:about="{uri}">{labels if is_labeled else ""}{body}</Concept>\n'


def write_vocabulary(concepts):
    with open("vocabulary.xml", "w") as out:
        out.write(
            '<rdf:RDF xmlns:rdf="http://www.w3.org/1999/02/22-rdf-syntax-ns#"'
            ' xmlns="http://www.w3.org/2004/02/skos/core#" xmlns:dct="http://purl.org/dc/terms/"'
            ' xmlns:owl="http://www.w3.org/2002/07/owl#">\n'
        )
        out.writelines(concepts)
        out.write("</rdf:RDF>\n")


def tags(uris):
    return "".join(f'<subject ref="{uri}"/>' for uri in uris)


def write_records(objects):
    """Each object is its id and what stands inside its record."""
    with open("records.xml", "w") as out:
        out.write("<records>\n")
        out.writelines(f'<record id="{name}">{body}</record>\n' for name, body in objects)
        out.write("</records>\n")


def run(*arguments, exit_code=0):
    result = subprocess.run([os.environ["PROGRAM"], *arguments], capture_output=True, text=True)
    assert result.returncode == exit_code, (arguments, result.returncode, result.stderr[-500:])
    return result


def update(folder, *options, exit_code=0):
    return run("update", "vocabulary.xml", "records.xml", "--out", folder, *options, exit_code=exit_code)


def read_records(folder):
    return ET.parse(f"{folder}/records.xml").getroot()


def refs_of(record):
    return [tag.get("ref") for tag in record.iter("subject")]


def read_report(path):
    with open(path, encoding="utf-8-sig", newline="") as file:
        return list(csv.DictReader(file))
