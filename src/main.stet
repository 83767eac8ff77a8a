// The defuse command. This is the only module that reads files or prints.
import cli
import io
import system
import ./assembler
import ./flow { Flow }
import ./pairs { Pairs }
import ./program { Program }
import ./report
import ./search { Search }
import ./syntax { SyntaxError }

// Finds which assignments can reach which reads.
type Command =
  | list(program: cli.File)  // list every pair of an assignment and a read that it can reach

Command is cli.Cli

const exit_ok: u8 = 0
const exit_bad_input: u8 = 2

data BadFile { name: Text, error: SyntaxError }

fn read_program(file: cli.File) -> Program {
  source = io.read_text(file.path(), max_bytes: program.max_source_bytes)
  assembler.assemble(source) catch error { fail BadFile { name: file.text(), error } }
}

fn list(program_file: cli.File) -> u8 {
  assembled = read_program(program_file)
  graph = Flow.new(assembled)
  var finder = Search.new(assembled, graph)
  table = Pairs.new(assembled, edit finder)
  io.with_stdout(add => report.list(assembled, table, finder.is_reachable, add))
  exit_ok
}

fn run(command: Command) -> u8 {
  match command {
    :list(program_file) => list(program_file)
  }
}

fn main() -> u8 {
  command = cli.read<Command>("defuse") catch e { return cli.report(e) }
  run(command) catch e {
    message = match e {
      BadFile(bad) => "{bad.name}:{bad.error.line}: {bad.error.message}"
      io.Error(error) => error.unquoted().text()
    }

    io.report(exit_bad_input, "defuse: {system.unquoted_line(message)}")
  }
}
