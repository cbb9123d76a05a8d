// thesaurus audit VOCABULARY
import cli
import glue
import io
import system
import ./audit
import ./rdf { Rdf }
import ./skos
import ./vocabulary { Vocabulary }

// Audits a SKOS vocabulary in Dutch and English.
type Command =
  | audit(vocabulary: cli.File)  // print what's wrong with the vocabulary

Command is cli.Cli

data Failure { message: Text }

fn read_vocabulary(file: cli.File) -> Vocabulary {
  xml = io.read(file.path())
  Vocabulary(skos.read_terms(Rdf.read(xml))) catch e {
    fail match e {
      glue.LibraryError(error) => Failure { message: "{file}: {error}" }
      skos.Refusal(refusal) => Failure { message: "{file}: {refusal.message}" }
    }
  }
}

fn run_audit(file: cli.File) -> u8 {
  vocabulary = read_vocabulary(file)
  problems = audit.find_problems(vocabulary)
  io.write_stdout(audit.report(vocabulary, problems))
  if problems.any(problem => problem.is_fault()) { 1 } else { 0 }
}

fn run(command: Command) -> u8 {
  match command {
    :audit(vocabulary) => run_audit(vocabulary)
  }
}

fn main() -> u8 {
  command = cli.read<Command>("thesaurus") catch e { return cli.report(e) }
  run(command) catch e {
    message = match e {
      Failure(failure) => failure.message
      io.Error(error) => error.unquoted()
    }

    io.report(2, "thesaurus: {system.unquoted_line(message)}")
  }
}
