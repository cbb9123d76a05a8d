// thesaurus audit VOCABULARY
// thesaurus update VOCABULARY RECORDS --out FOLDER [--decisions SHEET] [--broaden]
import cli
import csv
import file_trees
import glue
import io
import system
import ./audit
import ./rdf { Rdf }
import ./records { Record, RecordXml }
import ./reports { Reports }
import ./rulings { BadRows, Rulings }
import ./sheet
import ./skos
import ./update { Update }
import ./vocabulary { Vocabulary }

// The only thing that's written is a new folder, and only once the revised records have passed
// their checks.
claim never uses files except [
  files.read,
  file_trees.save_tree_with,
  file_trees.TreeWriter.add_file,
]

claim before file_trees.save_tree_with(_, options, _) {
  not options.replace_target and records.rewrite returned _
}

// Audits a SKOS vocabulary in Dutch and English, and updates object records to its current terms.
type Command =
  | audit(vocabulary: cli.File)  // print what's wrong with the vocabulary
  | update(vocabulary: cli.File, records: cli.File, Options)  // write revised records and a queue

data Options {
  out: cli.File,         // a new folder for records.xml, queue.csv, changes.csv and decisions.csv
  decisions: cli.File?,  // a decisions.csv that the curator has filled in
  broaden: Bool,         // move tags up from retired terms that nothing replaces
}

Command is cli.Cli
Options is cli.Cli { out as "-o --out FOLDER", decisions as "--decisions SHEET" }

// Each of the details gets a line of its own.
data Failure { message: Text, details: List<Text> = [] }

fn read_vocabulary(file: cli.File) -> Vocabulary {
  xml = io.read(file.path())
  skos.read_vocabulary(Rdf.read(xml)) catch e {
    fail match e {
      glue.LibraryError(reason) => Failure { message: "{file}: {reason}" }
      skos.Refusal(refusal) => Failure { message: "{file}: {refusal.message()}" }
    }
  }
}

fn run_audit(file: cli.File) -> u8 {
  vocabulary = read_vocabulary(file)
  problems = audit.find_problems(vocabulary)
  io.write_stdout(audit.report(vocabulary, problems))
  if problems.any(problem => problem.is_fault()) { 1 } else { 0 }
}

// The folder appears whole or not at all, and never over one that has files in it, which may be
// the inputs or a queue that the curator has begun on.
fn save_folder(folder: cli.File, files: [(Str, [u8])]) {
  options = system.TreeOptions {
    max_total_bytes: Size.largest(),
    mode: 0o666,
    allow_empty_target: true,
  }

  file_trees.save_tree_with(folder.path(), options, (edit tree) => {
    for (name, contents) in files { tree.add_file(name, fill: add => add(contents)) }
  }) catch e {
    fail Failure { message: "can't create {folder}: {e}" }
  }
}

fn read_rulings(file: cli.File, vocabulary: Vocabulary, objects: [Record]) -> Rulings {
  text = io.read_text(file.path())
  Rulings(vocabulary, objects, sheet.parse(text)) catch e {
    fail match e {
      csv.ParseError(reason) => Failure { message: "{file}: {reason}" }
      sheet.BadHeadings(reason) => Failure { message: "{file}: {reason.message()}" }
      BadRows(rows) => Failure { message: "{file} has bad rows:", details: rows.lines() }
    }
  }
}

fn run_update(vocabulary_file: cli.File, records_file: cli.File, options: Options) -> u8 {
  claim before save_folder(_, files) {
    any Update.revised_xml(_, _, _) returned checked {
      files[0].0 == "records.xml" and files[0].1 == checked
    }
  }

  vocabulary = read_vocabulary(vocabulary_file)
  xml = io.read(records_file.path())
  objects = RecordXml.read(xml) catch e { fail Failure { message: "{records_file}: {e}" } }
  rulings = match options.decisions {
    some(file) => read_rulings(file, vocabulary, objects)
    none => Rulings.empty()
  }

  plan = Update(vocabulary, objects, rulings, options.broaden)
  revised = plan.revised_xml(vocabulary, xml) catch e {
    fail Failure { message: "{records_file} couldn't be rewritten: {e}" }
  }

  report = Reports(vocabulary, plan)
  save_folder(options.out, [
    ("records.xml", revised),
    ("queue.csv", report.queue_csv),
    ("changes.csv", report.changes_csv),
    ("decisions.csv", report.decisions_csv),
  ])
  io.write_stdout(report.summary)
  if options.decisions is not none { io.write_stdout(report.sheet_summary) }
  0
}

fn run(command: Command) -> u8 {
  match command {
    :audit(vocabulary) => run_audit(vocabulary)
    :update(vocabulary, objects, options) => run_update(vocabulary, objects, options)
  }
}

fn main() -> u8 {
  command = cli.read<Command>("thesaurus") catch e { return cli.report(e) }
  run(command) catch e {
    Failure { message, details } = match e {
      Failure(failure) => failure
      io.Error(reason) => Failure { message: reason.unquoted() }
    }

    Log.line("thesaurus: {system.unquoted_line(message)}")
    for detail in details { Log.line("  {system.unquoted_line(detail)}") }
    2
  }
}
