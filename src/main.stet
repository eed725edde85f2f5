// The headcount command: reads a model, compiles it, and prints or saves the result.
import cli
import io
import system
import ./audit { Mismatch }
import ./compiler { Compiled, compile }
import ./damage { Damage }
import ./drift { first_drift }
import ./edits { merge }
import ./excel
import ./problem { Problem }
import ./query { find_entry }
import ./replies { Reply, read_reply }
import ./report
import ./revision { Miswritten, revise }
import ./sent { Sent }
import ./wording

// Rule 6 in NOTES.md: nothing is saved unless the model has compiled and passed its audit.
claim before io.save(_, _, _) { compile returned _ }
claim never uses files except [io.read_text, io.read, io.is_same_file, io.save]

// What's saved is the encoding of the very workbook that was audited, or the very text that was
// checked to have the merged edits.
claim before io.save(_, bytes, _) {
  (any compile(_) returned compiled {
    any excel.encode(workbook) returned encoded {
      identical(workbook, compiled.workbook) and bytes == encoded
    }
  })
    or any merge(_, _, _) returned merged {
      any revise(_, _, applied) returned text { applied == merged and bytes == text.bytes }
    }
}

// Nothing is saved over a file that was read.
claim before io.save(out, _, _) {
  every io.read_text(model) returned _ { io.is_same_file(model, out) returned false }
}

claim before io.save(out, _, _) {
  every io.read(workbook) returned _ { io.is_same_file(workbook, out) returned false }
}

// Compiles a headcount model into spreadsheet cells.
data Options { command: Command }

type Command =
  | build(model: cli.File, Build)                   // write the workbook
  | check(model: cli.File)                          // list each variable's dimensions and cells
  | show(model: cli.File, names: List<Text>, Show)  // print the named blocks, or all of them
  // explain a cell, as in Results!C5 or 'cost[Apps, 2027-03]'
  | trace(model: cli.File, entry: Text)
  // list the edits in returned workbooks, and put them into a new model
  | collect(model: cli.File, returned: Returned, Collect)

type Returned = List<cli.File> where it.size > 0

data Build {
  out: cli.File,  // the .xlsx file to write
}

data Show {
  formulas: Bool,  // print formulas in place of values
}

data Collect {
  sent: cli.File,  // the workbook as it was built and sent
  out: cli.File?,  // the new model to write
}

Options is cli.Cli { command as "COMMAND" }
Build is cli.Cli { out as "-o --out FILE" }
Show is cli.Cli { formulas as "-f --formulas" }
Collect is cli.Cli { sent as "--sent SENT", out as "-o --out NEW" }

table Exit    | code: u8 {
  bad_model   | 1
  refused     | 1
  bad_request | 2
  not_written | 3
  bug         | 4
}

type Failure { exit: Exit, lines: List<Text> }

fn failure(exit: Exit, message: Str) -> Failure {
  Failure { exit, lines: ["headcount: {message}"] }
}

fn read_source(model: cli.File) -> Text {
  io.read_text(model.path()) catch e { fail failure(:bad_request, e.unquoted()) }
}

fn read_bytes(file: cli.File) -> List<u8> {
  io.read(file.path()) catch e { fail failure(:bad_request, e.unquoted()) }
}

fn load(model: cli.File) -> Compiled {
  source = read_source(model)
  compiling(model, source, () => compile(source))
}

// Runs a step that compiles the model or a revision of it, and turns what goes wrong into a
// Failure.
fn compiling<T>(
  model: cli.File,
  source: Str,
  step: fn() -> T fails Problem | Mismatch | Miswritten,
) -> T {
  step() catch e {
    fail match e {
      Problem(problem) => Failure {
        exit: :bad_model,
        lines: ["{model.text()}:{problem.located(source)}"],
      }
      Mismatch(mismatch) =>
        failure(:bug, "internal error: {mismatch.at.full_name()} {mismatch.flaw.message}")
      Miswritten(_) => failure(:bug, "internal error: the new model doesn't have just the edits")
    }
  }
}

fn warn_of_drift(compiled: Compiled) {
  if first_drift(compiled) is some(drift) {
    io.print_error("headcount: warning: {report.drift_warning(compiled, drift)}")
  }
}

fn print(text: Str) {
  io.with_stdout(add => add(text)) catch e {
    fail failure(:not_written, "the output is incomplete: {e.unquoted()}")
  }
}

type Output = workbook | new_model

// Refuses an `out` that is this file, under any name.
fn refuse_to_overwrite(file: cli.File, out: cli.File?, output: Output) {
  target = out else return
  is_same = io.is_same_file(file.path(), target.path()) catch e {
    fail failure(:not_written, e.unquoted())
  }

  if not is_same { return }
  fail match output {
    :workbook => failure(:bad_request, "the workbook would overwrite the model")
    :new_model => failure(:bad_request, "the new model would overwrite {file.text()}")
  }
}

fn save(out: cli.File, bytes: [u8]) {
  io.save(out.path(), bytes) catch e { fail failure(:not_written, e.unquoted()) }
}

fn build(model: cli.File, out: cli.File) {
  compiled = load(model)
  refuse_to_overwrite(model, out, :workbook)
  bytes = excel.encode(compiled.workbook) catch _ {
    fail failure(:not_written, "the workbook is over 4 GiB, which is too large for its format")
  }

  save(out, bytes)
  warn_of_drift(compiled)
  print("{out.text()}: {report.summary(compiled)}\n")
}

fn show(compiled: Compiled, names: [Text], options: Show) {
  var variables = List<Size>()
  for name in names {
    variables.push(
      compiled.model.find(name) else fail failure(:bad_request, "`{name}` isn't defined")
    )
  }

  if names.is_empty() {
    variables = List.filled_by(compiled.model.variables.size, at => Size(at))
  }

  print(variables.map(variable => report.grid(compiled, variable, options.formulas)).join("\n"))
}

fn unusable(file: cli.File, damage: Damage) -> Failure {
  failure(:bad_request, "{file.text()}: can't be read as a model's workbook: {damage.message}")
}

fn read_sent(file: cli.File, out: cli.File?) -> Sent {
  bytes = read_bytes(file)
  refuse_to_overwrite(file, out, :new_model)
  Sent.read(bytes) catch damage { fail unusable(file, damage) }
}

fn read_returned(sent: Sent, file: cli.File, out: cli.File?) -> Reply {
  bytes = read_bytes(file)
  refuse_to_overwrite(file, out, :new_model)
  reply = read_reply(sent, file.text(), bytes) catch damage { fail unusable(file, damage) }
  for warning in reply.warnings {
    io.print_error("headcount: warning: {wording.warning(warning, reply.name)}")
  }

  reply
}

fn collect(model: cli.File, returned: [cli.File], options: Collect) {
  claim if options.out is none { io.save never called }
  claim before merge(_, _, merging) { merging.size == returned.size }

  source = read_source(model)
  refuse_to_overwrite(model, options.out, :new_model)
  sent = read_sent(options.sent, options.out)
  var replies = List<Reply>()
  for file in returned { replies.push(read_returned(sent, file, options.out)) }

  compiled = compiling(model, source, () => compile(source))
  merged = merge(compiled, sent, replies) catch refused {
    lines = refused.reasons.map(reason => "headcount: {wording.refusal(compiled, sent, reason)}")
    fail Failure { exit: :refused, lines }
  }

  text = compiling(model, source, () => revise(source, compiled, merged))
  if options.out is some(out) { save(out, text) }
  print(wording.summary(compiled, merged))
}

fn run(command: Command) {
  match command {
    :build(model, options) => build(model, options.out)
    :check(model) => {
      compiled = load(model)
      warn_of_drift(compiled)
      print("{report.outline(compiled)}{report.summary(compiled)}\n")
    }
    :show(model, names, options) => show(load(model), names, options)
    :trace(model, entry) => {
      compiled = load(model)
      id = find_entry(compiled, entry) catch e { fail failure(:bad_request, e.message) }
      print(report.trace_of(compiled, id))
    }
    :collect(model, returned, options) => collect(model, returned, options)
  }
}

fn main() -> u8 {
  options = cli.read<Options>("headcount") catch e { return cli.report(e) }
  run(options.command) catch e {
    for line in e.lines { Log.line("{system.unquoted_line(line)}") }
    return e.exit.code
  }

  0
}
