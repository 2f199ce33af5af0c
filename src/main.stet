// The command: reads the options and the files, and prints the report.
import cli
import cores
import io
import system
import ./faults { Fault }
import ./layouts { Hints }
import ./logs { Contents }
import ./pieces
import ./problems { Problem }
import ./report
import ./sensors { CoolantUnit }

// Averages the fuel trims in a car's CSV logs, and ranks the likely causes of rough running.
data Options {
  logs: List<cli.File>,        // logs of one car, which are pooled. With none, reads standard input
  merge: Bool,                 // merge rows by time, for a log that gives one sensor at a time
  banks: BankCount?,           // how many banks the engine has, if the log's columns mislead
  coolant_unit: CoolantUnit?,  // the unit of a coolant column whose name has none
  faults: cli.File?,           // use this table of faults in place of the standard one
  print_faults: Bool,          // print the standard table of faults, to save and edit
  all: Bool,                   // list every fault that fits, and not just the leading ones
  brief: Bool,                 // print one line in place of the report, to paste into a message
}

Options is cli.Cli { logs as "LOG", coolant_unit as "--coolant-unit" }

type BankCount = Int where 1 <= it <= 2

type Failure = invalid_input(Text) | read_failed(Text) | write_failed(Text)

fn read_log(file: cli.File?, hints: Hints, merges: Bool) -> Contents {
  var reader = logs.Reader(file?.text() else "standard input", hints, merges)
  {
    pieces.for_each(file?.path(), (buffer, size) => reader.add_piece(buffer, size))
    reader.finish()
  } catch e {
    match e {
      io.Error(error) => fail Failure.read_failed(error.unquoted())
      Problem(problem) => {
        line = if problem is :never_named(_) { 0 } else { reader.place.line }
        fail Failure.invalid_input(located(reader.place.file, line, problem.message()))
      }
    }
  }
}

fn without_repeats(files: [cli.File]) -> List<cli.File> {
  var seen = Set<List<u8>>()
  files.filter(file => seen.add(file.setting().exact_bytes()))
}

// Logs are read on all cores but pooled in order, so the same failure or damaged row is always
// first.
fn read_logs(files: [cli.File], hints: Hints, merges: Bool) -> Contents {
  if files.size <= 1 { return read_log(files.first(), hints, merges) }
  cores.fold(
    files,
    :in_order,
    Contents {},
    file => read_log(file, hints, merges),
    (edit pooled, take contents) => pooled.add(contents),
  )
}

// An empty file has no line to point at, and nor has a sensor that no row names.
fn located(file: Str, line: Size, message: Str) -> Text {
  if line == 0 { "{file}: {message}" } else { "{file}:{line}: {message}" }
}

fn read_faults(file: cli.File?) -> List<Fault> {
  named = file else return faults.standard()
  text = io.read_text(named.path()) catch e { fail Failure.read_failed(e.unquoted()) }
  faults.parse(text) catch e {
    fail Failure.invalid_input(located(named.text(), e.line, e.message))
  }
}

fn investigate(options: Options) -> Text {
  known = read_faults(options.faults)
  hints = Hints {
    coolant_unit: options.coolant_unit,
    has_two_banks: options.banks.map(count => count == 2),
  }

  contents = read_logs(without_repeats(options.logs), hints, options.merge)
  if options.brief { return report.brief(contents, known, hints.has_two_banks) }
  report.write(contents, known, hints.has_two_banks, options.all)
}

fn run(options: Options) {
  output: Text = if options.print_faults { faults.standard_table } else { investigate(options) }
  io.with_stdout(print => print(output)) catch e {
    fail Failure.write_failed("the output is incomplete: {e.text()}")
  }
}

fn report_error(exit_code: u8, message: Str) -> u8 {
  io.report(exit_code, "fuel-trim: {system.unquoted_line(message)}")
}

fn main() -> u8 {
  options = cli.read<Options>("fuel-trim") catch e { return cli.report(e) }
  run(options) catch failure {
    return match failure {
      :invalid_input(message) => report_error(1, message)
      :read_failed(message) => report_error(2, message)
      :write_failed(message) => report_error(3, message)
    }
  }

  0
}
