// The defuse command. This is the only module that reads files or prints.
import cli
import io
import system
import ./assembler
import ./audit { Audit }
import ./coverage { Coverage }
import ./excuses { Excuse }
import ./flow { Flow }
import ./machine { Limits }
import ./pairs { Pairs }
import ./program { Program }
import ./report
import ./search { Search }
import ./suite { Test }
import ./syntax { SyntaxError }

// Finds which assignments can reach which reads, and which of those pairs no test exercises.
type Command =
  | list(program: cli.File)  // list every pair of an assignment and a read that it can reach
  // run tests, and show the pairs that they miss
  | cover(program: cli.File, tests: TestFiles, CoverOptions)

type TestFiles = List<cli.File> where it.size > 0
type Limit = Int where it >= 1, "must be at least 1"

data CoverOptions {
  max_steps: Limit?,  // fail a test that runs more statements than this
  // fail a test that has more calls and locals at once than this
  max_stack: Limit = machine.default_max_stack,
  excuses: List<cli.File>,  // don't count the pairs that this file names as missing
  draft: Bool,              // print each missing pair as an excuse to paste, in place of its route
}

CoverOptions is cli.Cli {
  max_steps as "--max-steps N", max_stack as "--max-stack N", excuses as "--excuses FILE"
}

Command is cli.Cli

const exit_ok: u8 = 0
const exit_pairs_missing: u8 = 1
const exit_bad_input: u8 = 2
const exit_test_failed: u8 = 3
const exit_excuse_unneeded: u8 = 4

data TestFile { name: Text, tests: List<Test> }
data BadFile { name: Text, error: SyntaxError }

// Nothing but a statement that runs can cover a pair.
claim never uses Coverage.record except [machine.Machine.step]

fn read_program(file: cli.File) -> Program {
  claim if succeeds { result.is_well_formed() }

  source = io.read_text(file.path(), max_bytes: program.max_source_bytes)
  assembler.assemble(source) catch error { fail BadFile { name: file.text(), error } }
}

fn read_tests(file: cli.File, assembled: Program) -> TestFile {
  source = io.read_text(file.path())
  tests = suite.parse(source, assembled) catch error { fail BadFile { name: file.text(), error } }
  TestFile { name: file.text(), tests }
}

fn read_excuses(file: cli.File) -> List<Excuse> {
  source = io.read_text(file.path())
  excuses.parse(source, file.text()) catch error { fail BadFile { name: file.text(), error } }
}

fn read_all_excuses(files: [cli.File]) -> List<Excuse> {
  // Each file is read in its turn, and the result is all that was found in them, in that order.
  claim before read_excuses(file) { identical(file, files[read_excuses.calls.size]) }
  claim if succeeds {
    read_excuses.calls.size == files.size and result == excuses_read()
  }

  var all = List<Excuse>()
  for done, file in files {
    invariant read_excuses.calls.size == done and all == excuses_read()

    all += read_excuses(file)
  }

  all
}

spec fn excuses_read() -> [Excuse] { read_excuses.calls.flat_map(call => call.result else []) }

fn list(program_file: cli.File) -> u8 {
  claim if succeeds { report.list returned _ }

  assembled = read_program(program_file)
  graph = Flow.new(assembled)
  var finder = Search.new(assembled, graph)
  table = Pairs.new(assembled, edit finder)
  io.with_stdout(add => report.list(assembled, table, finder.is_reachable, add))
  exit_ok
}

// Reports each test that fails, and returns how many did.
fn run_tests(
  assembled: Program,
  suites: [TestFile],
  limits: Limits,
  edit seen: Coverage,
  add: fn([u8]) fails io.Error,
) -> Int {
  proved require assembled.is_well_formed()

  // Unless the output is lost, it makes a run for each test of each file, whichever of them fail.
  claim if succeeds {
    machine.run.calls.size == suites.sum(file => file.tests.size)
  }

  claim if succeeds {
    every file in suites {
      every listed in file.tests { machine.run(test: listed, limits: limits) called }
    }
  }

  claim if succeeds { (result > 0) == machine.run failed _ }

  // What's been covered stays covered, from one test or file to the next.
  claim seen.keeps(old seen)

  var failed_count = 0
  for index, file in suites {
    invariant machine.run.calls.size == suites[..index].sum(earlier => earlier.tests.size)
    invariant failed_count >= 0 and (failed_count > 0) == machine.run failed _

    for test in file.tests {
      machine.run(assembled, test, limits, edit seen) catch failure {
        failed_count += 1
        add(report.failure(assembled, file.name, test.name, failure))

        // The next test may never end. If this loses output, `with_stdout` reports it.
        _ = Stdout.flush()
      }
    }
  }

  failed_count
}

fn cover(program_file: cli.File, test_files: [cli.File], options: CoverOptions) -> u8 {
  // All the tests and the report share one record of what's covered.
  claim Coverage.new.calls.size <= 1

  // No file's tests are left out, and nor is the report.
  claim before run_tests(_, given, _, _, _) {
    given.size == test_files.size and every i, named in test_files {
      any read_tests(file, _) returned found { identical(file, named) and found == given[i] }
    }
  }

  claim if succeeds { run_tests returned _ and report.cover returned _ }
  claim if succeeds { (result == exit_test_failed) == machine.run failed _ }

  // The excuses are judged once the tests have run, and the exit code comes from that.
  claim before Audit.new(_, _, offered) {
    run_tests returned _ and any read_all_excuses(files) returned found {
      identical(files, options.excuses[..]) and found == offered
    }
  }

  claim if succeeds {
    result == exit_test_failed
      or any Audit.new(assembled, seen, offered) returned _ {
        is_right_code(result, assembled, seen, offered)
      }
  }

  assembled = read_program(program_file)
  suites = test_files.map(file => read_tests(file, assembled))
  offered = read_all_excuses(options.excuses)
  graph = Flow.new(assembled)
  var finder = Search.new(assembled, graph)
  table = Pairs.new(assembled, edit finder)
  var seen = Coverage.new(table, assembled.reads.size), code = exit_ok
  limits = Limits { max_steps: options.max_steps, max_stack: options.max_stack }
  style = report.Style { as_drafts: options.draft, counts_excused: not options.excuses.is_empty() }
  io.with_stdout(add => {
    failed_count = run_tests(assembled, suites, limits, edit seen, add)
    audited = Audit.new(assembled, seen, offered)
    tally = report.Tally { test_count: suites.sum(file => file.tests.size), failed_count }
    report.cover(assembled, audited, tally, style, edit finder, add)
    code = exit_code(failed_count, audited)
  })

  code
}

// This is for a run in which no test failed.
spec fn is_right_code(code: Int, assembled: Program, seen: Coverage, offered: [Excuse]) -> Bool {
  has_gap = any bit, pair in seen.pairs.all {
    not seen.is_covered(bit)
      and every excuse in offered { not excuse.subject.names(assembled, pair) }
  }

  needs_all = every excuse in offered {
    any bit, pair in seen.pairs.all {
      excuse.subject.names(assembled, pair) and not seen.is_covered(bit)
    }
  }

  code == if has_gap { 1 } else if needs_all { 0 } else { 4 }
}

fn exit_code(failed_count: Int, audited: Audit) -> u8 {
  claim every assembled: Program {
    if failed_count <= 0
        and audited.has_true_standings(assembled)
        and audited.has_true_verdicts(assembled) {
      is_right_code(result, assembled, audited.coverage, audited.excuses)
    }
  }

  if failed_count > 0 { return exit_test_failed }
  if audited.has_missing_pair() { return exit_pairs_missing }
  if audited.verdicts.any(verdict => verdict is not :needed) { return exit_excuse_unneeded }
  exit_ok
}

fn run(command: Command) -> u8 {
  match command {
    :list(program_file) => list(program_file)
    :cover(program_file, test_files, options) => cover(program_file, test_files, options)
  }
}

fn main() -> u8 {
  command = cli.read<Command>("defuse") catch e { return cli.report(e) }
  run(command) catch e {
    message = match e {
      BadFile(bad) => "{bad.name}:{bad.error.line}: {bad.error.message}"
      io.Error(error) => error.unquoted().text()
    }

    io.report(exit_bad_input, "defuse: {system.unquoted_line(message)}")
  }
}
