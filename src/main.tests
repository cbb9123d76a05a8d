// These tests run the real main on a simulated machine.
import server/scenarios { CommandResult, run_command }
import ./samples { short_skos }

fn with_vocabulary(short_form: Str, scene: fn()) {
  scenarios.run(main, autostart: false, files: [("terms", short_skos(short_form))], scene)
}

test "an audit with only notes exits with 0" with scenarios {
  stdout = """
    note: no successor: <b> is retired, and nothing replaces it
    1 current term, 1 retired, 0 faults

    """
  with_vocabulary("a nl=molen en=mill; b retired", () => {
    expect run_command("audit terms") == CommandResult { stdout }
  })
}

test "an audit with a fault exits with 1, and prints no control characters" with scenarios {
  stdout = """
    fault: missing broader term: molen <a> is under <x\u{fffd}y>, which isn't in the vocabulary
    1 current term, 0 retired, 1 fault

    """
  with_vocabulary("a nl=molen en=mill ^x\u{9b}y", () => {
    expect run_command("audit terms") == CommandResult { exit_code: 1, stdout }
  })
}

test "a vocabulary that can't be used exits with 2" with scenarios {
  with_vocabulary("", () => {
    expect run_command("audit terms")
      == CommandResult { exit_code: 2, stderr: "thesaurus: terms: it has no SKOS concepts\n" }
    expect run_command("audit other")
      == CommandResult { exit_code: 2, stderr: "thesaurus: other: no such file or folder\n" }
  })
}
