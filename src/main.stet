// thesaurus audit VOCABULARY
import cli
import glue
import io
import system
import ./rdf { Rdf }
import ./skos
import ./terms { Term }

// Audits a SKOS vocabulary in Dutch and English.
type Command =
  | audit(vocabulary: cli.File)  // print what's wrong with the vocabulary

Command is cli.Cli

data Failure { message: Text }

fn read_terms(file: cli.File) -> List<Term> {
  xml = io.read(file.path())
  skos.read_terms(Rdf.read(xml)) catch e {
    fail match e {
      glue.LibraryError(error) => Failure { message: "{file}: {error}" }
      skos.Refusal(refusal) => Failure { message: "{file}: {refusal.message}" }
    }
  }
}

fn audit(file: cli.File) -> u8 {
  Console.print("{read_terms(file).size.with_noun("term", "terms")}")
  0
}

fn run(command: Command) -> u8 {
  match command {
    :audit(vocabulary) => audit(vocabulary)
  }
}

fn main() -> u8 {
  command = cli.read<Command>("thesaurus") catch e { return cli.report(e) }
  run(command) catch e {
    message = match e {
      Failure(failure) => failure.message
      io.Error(error) => error.unquoted()
    }

    io.report(2, "thesaurus: {system.unquoted_line(message)}")
  }
}
