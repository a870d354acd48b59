// The shims command. Only this file reads or writes anything.
import big { Nat }
import cli
import io
import system
import ./answers
import ./lengths { Length }
import ./lines
import ./remainders
import ./report
import ./requests { Request, Tolerance }
import ./sizes { ShimSize, Sizes }
import ./stacks { Table }
import ./sweep
import ./table_file { Unreadable }

// Finds the stack with the fewest shims for any thickness.
// A plain number is whole microns. A query also takes units, as in 0.8mm or .125in.
// A query takes a tolerance from --under N, --over N and --within N.
type Command =
  // make a table for these shim sizes
  | compile(sizes: SizeList, CompileOptions)
  // answer these, or those on standard input.
  // 800+5-10 has its own tolerance: at most 5 over and 10 under.
  // A unit, mm or in, comes last: 0.8mm, .125in, 0.81+0.02-0.01mm
  | query(file: cli.File, thicknesses: List<Text>, QueryOptions)
  // describe a table
  | show(file: cli.File)

type SizeList = List<ShimSize> where it.size > 0

data CompileOptions {
  out: cli.File,  // where to save the table
}

// These keep every value as it was typed, so that any bad one is refused, and can be quoted.
data QueryOptions {
  under: List<cli.AnyText>,   // a stack may be this much thinner, as in 25 or .001in
  over: List<cli.AnyText>,    // a stack may be this much thicker, as in 25 or 0.02mm
  within: List<cli.AnyText>,  // both, unless --under or --over sets that side
}

Command is cli.Cli
CompileOptions is cli.Cli { out as "-o --out FILE" }

QueryOptions is cli.Cli {
  under as "--under N", over as "--over N", within as "--within N"
}

// Where --out leads.
type Destination =
  | elsewhere      // anywhere but standard output
  | output_file    // to standard output by a name of its own, as in `--out t > t`
  | output_stream  // to standard output by a stream's name, such as /dev/stdout

// Stops the command, with a message for the user.
type Stopped { message: Text }

const a_thickness = "a thickness, such as 800, 0.8mm, .032in or 800+5-10"
const a_tolerance = "a tolerance, such as 25, 0.02mm or .001in"

const exit_impossible = 1
const exit_stopped = 2
const exit_output_lost = 101

// The search's memory grows with the thickest size, and the sweep's with the choices too. So
// neither is begun beyond README.md's limits.
claim before remainders.repeat_point(in_steps) { in_steps[0] <= 10_000_000 }

claim before sweep.best_choices(in_steps, choices) {
  in_steps[0] <= 10_000_000 and choices <= 1_000_000_000
}

fn main() -> u8 {
  // The exit codes are README.md's, and not the constants, so that a wrong constant is caught.
  claim if result == 0 {
    run never failed _ and Table.answer_within never returned :impossible(_)
  }

  claim if result == 1 {
    run returned _ and Table.answer_within returned :impossible(_)
  }

  // However the command ends, each line or table that it printed was written, or the exit code
  // says not.
  claim after Console.print(_) returned _ { Stdout.flush returned :done or result == 101 }
  claim after Stdout.write(_) returned _ { Stdout.flush returned :done or result == 101 }

  // Rule 8: if the sizes are refused, no table is saved or printed. And apart from what's printed,
  // only a save changes a file.
  claim if cli.read failed _ or stacks.compile failed _ {
    io.save never called and Stdout.write never called
  }

  claim never uses files except [files.read, io.save]

  claim never panics except ["deep recursion"]  // big recurses, on halves of its numbers.

  command = cli.read<Command>("shims") catch e { return cli.report(e) }
  exit_code = run(command) catch e {
    io.report(exit_stopped, "shims: {system.unquoted_line(e.message)}")
  }

  // The runtime only reports lost output when main returns 0.
  match Stdout.flush() {
    :done => exit_code
    :failed(_) => io.report(exit_output_lost, "shims: the output couldn't be written")
  }
}

fn run(command: Command) -> u8 {
  match command {
    :compile(sizes, options) => compile(sizes, options.out)
    :query(file, thicknesses, options) => {
      if not query(file, thicknesses, options.tolerance()) { return exit_impossible }
    }
    :show(file) => Console.print(report.summary(load(file)))
  }

  0
}

fn compile(sizes: SizeList, out: cli.File) {
  claim before io.save(_, contents, _) { is_compiled_table(contents, sizes) }
  claim before Stdout.write(contents) { is_compiled_table(contents, sizes) }
  claim if succeeds { io.save returned _ or Stdout.write returned _ }

  // It only stops for sizes that break a limit, or a file that can't be saved.
  claim if fails {
    stacks.compile failed _ or io.is_same_file failed _ or io.save failed _
  }

  compiled = stacks.compile(Sizes(sizes)) catch e { fail Stopped { message: report.refusal(e) } }
  destination = destination_of(out)
  contents = table_file.encode(compiled)

  // If the table goes to standard output, a summary there would become part of it.
  match destination {
    :elsewhere => {
      save(out, contents)
      Console.print(report.summary(compiled))
    }
    :output_file => save(out, contents)
    :output_stream => Stdout.write(contents)  // If it's lost, main says so, as for any output.
  }
}

// Whether these bytes read back as the table that was just compiled, for exactly these sizes.
spec fn is_compiled_table(contents: [u8], sizes: SizeList) -> Bool {
  table_file.decode(contents) returns saved
    and saved.is_genuine()
    and saved.sizes.are(sizes)
    and last stacks.compile returned made
    and made == saved
}

fn destination_of(out: cli.File) -> Destination {
  is_standard_output = io.is_same_file(out.path(), "/dev/stdout") catch e { fail stopped_by(e) }
  if not is_standard_output { return :elsewhere }
  if names_a_stream(out.text()) { :output_stream } else { :output_file }
}

// Whether this is the system's name for an open stream. Any other name for standard output is its
// file's own, which a save replaces, or a link's or a named pipe's, which a save refuses.
fn names_a_stream(path: Str) -> Bool {
  names = path.split('/').filter(name => name != "" and name != ".")
  path.starts_with("/") and names is ["dev", "stdin" | "stdout" | "stderr"] | ["dev", "fd", _]
}

// Returns whether every thickness was possible.
fn query(file: cli.File, thicknesses: [Text], tolerance: Tolerance) -> Bool {
  claim never uses files except [files.read]

  // Each line spells the table's answer for the thickness that was just read, and that answer is
  // right if the table is one that `compile` made.
  claim before Console.print(line) {
    last load returned loaded
      and last parse_request returned asked
      and last Table.answer_within returned given
      and line == lines.spelled(asked, given)
      and if loaded.is_genuine() { answers.is_right_within(given, loaded.sizes, asked) }
  }

  // The operands are taken in order, and each thickness gets its line before the next is read.
  claim before parse_request(word, fallback) {
    fallback == tolerance
      and Console.print.calls.size == parse_request.calls.size
      and if thicknesses.size > 0 { thicknesses.get(parse_request.calls.size) == word }
  }

  claim if succeeds {
    Console.print.calls.size == parse_request.calls.size
      and parse_request.calls.size >= thicknesses.size
  }

  claim if succeeds { result == not Table.answer_within returned :impossible(_) }

  // Given operands, it only stops for a file or a word that can't be used.
  claim if fails and thicknesses.size > 0 {
    io.read failed _
      or table_file.decode failed _
      or parse_request failed _
      or Table.answer_within failed _
  }

  compiled = load(file)
  var all_possible = true
  for_each_request(thicknesses, tolerance, request => {
    answer = compiled.answer_within(request) catch _ { fail unreadable(file, :damaged) }
    if answer is :impossible(_) { all_possible = false }
    Console.print(lines.answer_line(request, answer))
  })

  all_possible
}

// With no operands, it handles each line of standard input as that arrives.
fn for_each_request(operands: [Text], tolerance: Tolerance, handle: fn(Request) fails Stopped) {
  for operand in operands { handle(parse_request(operand, tolerance)) }
  if operands.size > 0 { return }

  io.each_stdin_line(line => {
    for word in line.words() { handle(parse_request(word.utf8_lossy(), tolerance)) }
  }) catch io.Error(e) {
    fail stopped_by(e)
  }
}

fn parse_request(word: Str, tolerance: Tolerance) -> Request {
  claim succeeds == (requests.parse(word, tolerance) is not none)
  claim if succeeds { requests.parse(word, tolerance) == result }

  requests.parse(word, tolerance) else fail bad_word(word, a_thickness)
}

fn QueryOptions.tolerance(self) -> Tolerance {
  within = last_value(@within) else Length { ticks: Nat.zero(), places: 0 }
  Tolerance { under: last_value(@under) else within, over: last_value(@over) else within }
}

fn last_value(values: [cli.AnyText]) -> Length? {
  var last: Length? = none
  for value in values {
    last = lengths.parse(value.text()) else fail bad_word(value.text(), a_tolerance)
  }

  last
}

fn bad_word(word: Str, wanted: Str) -> Stopped { Stopped { message: "\"{word}\" isn't {wanted}" } }

fn save(file: cli.File, contents: [u8]) {
  io.save(file.path(), contents) catch e { fail stopped_by(e) }
}

fn load(file: cli.File) -> Table {
  // A table only comes from a whole file, by way of the checks for damage.
  claim if succeeds {
    last io.read returned saved and table_file.decode(saved) == result
  }

  contents = io.read(file.path()) catch e { fail stopped_by(e) }
  table_file.decode(contents) catch problem { fail unreadable(file, problem) }
}

fn stopped_by(error: io.Error) -> Stopped { Stopped { message: "{error.unquoted()}" } }

fn unreadable(file: cli.File, problem: Unreadable) -> Stopped {
  Stopped { message: "{file.text()}: {problem.message}" }
}
