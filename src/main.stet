// The shims command. Only this file reads or writes anything.
import cli
import io
import system
import ./report
import ./sizes { ShimSize, Sizes }
import ./stacks { Table }
import ./table_file { Unreadable }

// Finds the stack with the fewest shims for any thickness. All numbers are whole microns.
type Command =
  | compile(sizes: SizeList, CompileOptions)  // make a table for these shim sizes
  | show(file: cli.File)                      // describe a table

type SizeList = List<ShimSize> where it.size > 0

data CompileOptions {
  out: cli.File,  // where to save the table
}

Command is cli.Cli
CompileOptions is cli.Cli { out as "-o --out FILE" }

// Stops the command, with a message for the user.
type Stopped { message: Text }

const exit_stopped = 2

fn main() -> u8 {
  command = cli.read<Command>("shims") catch e { return cli.report(e) }
  run(command) catch e {
    io.report(exit_stopped, "shims: {system.unquoted_line(e.message)}")
  }
}

fn run(command: Command) -> u8 {
  match command {
    :compile(sizes, options) => compile(sizes, options.out)
    :show(file) => Console.print(report.summary(load(file)))
  }

  0
}

fn compile(sizes: SizeList, out: cli.File) {
  compiled = stacks.compile(Sizes(sizes))
  io.save(out.path(), table_file.encode(compiled)) catch e { fail stopped_by(e) }
  Console.print(report.summary(compiled))
}

fn load(file: cli.File) -> Table {
  contents = io.read(file.path()) catch e { fail stopped_by(e) }
  table_file.decode(contents) catch problem { fail unreadable(file, problem) }
}

fn stopped_by(error: io.Error) -> Stopped { Stopped { message: "{error.unquoted()}" } }

fn unreadable(file: cli.File, problem: Unreadable) -> Stopped {
  Stopped { message: "{file.text()}: {problem.message}" }
}
