// thesaurus audit VOCABULARY
import cli
import glue
import io
import system
import ./rdf { Rdf }

// Audits a SKOS vocabulary in Dutch and English.
type Command =
  | audit(vocabulary: cli.File)  // print what's wrong with the vocabulary

Command is cli.Cli

data Failure { message: Text }

fn audit(file: cli.File) -> u8 {
  statements = Rdf.read(io.read(file.path())) catch glue.LibraryError(e) {
    fail Failure { message: "{file}: {e}" }
  }

  Console.print("{statements.size.with_noun("statement", "statements")}")
  0
}

fn run(command: Command) -> u8 {
  match command {
    :audit(vocabulary) => audit(vocabulary)
  }
}

fn main() -> u8 {
  command = cli.read<Command>("thesaurus") catch e { return cli.report(e) }
  run(command) catch e {
    message = match e {
      Failure(failure) => failure.message
      io.Error(error) => error.unquoted()
    }

    io.report(2, "thesaurus: {system.unquoted_line(message)}")
  }
}
