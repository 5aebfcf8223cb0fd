// stays-up [FILE]
//
// Reads an outage as JSON, and prints the plan for it.
import cli
import io
import json
import system
import ./outage { Mark, Outage }
import ./planner
import ./region
import ./report
import ./resources { Units }

// Decides which services stay up in an outage, which it reads as JSON from FILE or standard input.
data Options {
  file: cli.FileOrDash?,
  cpu: Units?,            // plan for this much processor capacity, whatever the file says
  memory: Units?,         // the same for memory
  storage: Units?,        // the same for storage
  lost: List<Text>,       // mark this service as lost, whatever the file says
  keep: List<Text>,       // keep this service running, in either mode
  keep_full: List<Text>,  // keep this service running in full
  first: List<Text>,      // make this service's change first, in place of the file's list
  json: Bool,             // print the plan as JSON
}

Options is cli.Cli {
  file as "FILE"
  lost as "--lost NAME"
  keep as "--keep NAME"
  keep_full as "--keep-full NAME"
  first as "--first NAME"
}

type WrongOption { message: Text }

fn read_outage(options: Options) -> Outage {
  var input = io.reader_or_stdin(options.file?.path())
  var given = json.decode_strict<Outage>(input.read_all())
  if options.cpu is some(cpu) { given.capacity.cpu = cpu }
  if options.memory is some(memory) { given.capacity.memory = memory }
  if options.storage is some(storage) { given.capacity.storage = storage }
  set_marks(edit given, options)
  if not options.first.is_empty() { set_first(edit given, options.first) }
  given
}

fn set_marks(edit given: Outage, options: Options) {
  listed = Set.of(given.services.map(service => Text(service.name)))
  var marks = Map<Text, Mark>()
  for (mark, names) in [
    (Mark.lost, options.lost),
    (Mark.keep, options.keep),
    (Mark.keep_full, options.keep_full),
  ] {
    for name in names {
      if not listed.has(name) {
        fail WrongOption { message: "can't mark {name}, which isn't listed" }
      }

      if marks.get_or_insert(name, mark) != mark {
        fail WrongOption { message: "two options give {name} different marks" }
      }
    }
  }

  for edit service in given.services {
    if marks.get(service.name) is some(mark) { service.mark = mark }
  }
}

fn set_first(edit given: Outage, names: [Text]) {
  for name in names {
    if not given.services.any(service => service.name == name) {
      fail WrongOption { message: region.Problem.unknown_first(name).message() }
    }
  }

  given.first = names
}

// Prints the message on standard error, with any control characters escaped, and returns the code.
fn report_error(exit_code: u8, message: Str) -> u8 {
  io.report(exit_code, "stays-up: {system.unquoted_line(message)}")
}

fn main() -> u8 {
  options = cli.read<Options>("stays-up") catch e { return cli.report(e) }
  given = read_outage(options) catch e {
    return match e {
      json.Error(reason) => report_error(1, "{reason}")
      io.Error(reason) => report_error(2, "{reason}")
      WrongOption(wrong) => report_error(2, wrong.message)
    }
  }

  plan = planner.plan(given) catch problem {
    return report_error(if problem is :cant_keep(_, _) { 4 } else { 1 }, problem.message())
  }

  output = if options.json { json.pretty(json.encode(plan)) + "\n" } else { report.render(plan) }
  io.with_stdout(print => print(output)) catch e {
    return report_error(3, "the output is incomplete: {e}")
  }

  0
}
