// The headcount command: reads a model, compiles it, and prints or saves the result.
import cli
import io
import system
import ./audit { Mismatch }
import ./compiler { Compiled, compile }
import ./problem { Problem }
import ./report

// Compiles a headcount model into spreadsheet cells.
data Options { command: Command }

type Command =
  | check(model: cli.File)                          // list each variable's dimensions and cells
  | show(model: cli.File, names: List<Text>, Show)  // print the named blocks, or all of them

data Show {
  formulas: Bool,  // print formulas in place of values
}

Options is cli.Cli { command as "COMMAND" }
Show is cli.Cli { formulas as "-f --formulas" }

table Exit    | code: u8 {
  bad_model   | 1
  bad_request | 2
  not_written | 3
  bug         | 4
}

type Failure { exit: Exit, message: Text }

fn failure(exit: Exit, message: Str) -> Failure {
  Failure { exit, message: "headcount: {message}" }
}

fn load(model: cli.File) -> Compiled {
  source = io.read_text(model.path()) catch e { fail failure(:bad_request, e.unquoted()) }
  compile(source) catch e {
    fail match e {
      Problem(problem) => Failure {
        exit: :bad_model,
        message: "{model.text()}:{problem.located(source)}",
      }
      Mismatch(mismatch) =>
        failure(:bug, "internal error: {mismatch.at.full_name()} {mismatch.flaw.message}")
    }
  }
}

fn print(text: Str) {
  io.with_stdout(add => add(text)) catch e {
    fail failure(:not_written, "the output is incomplete: {e.unquoted()}")
  }
}

fn show(compiled: Compiled, names: [Text], options: Show) {
  var variables = List<Size>()
  for name in names {
    variables.push(
      compiled.model.find(name) else fail failure(:bad_request, "`{name}` isn't defined")
    )
  }

  if names.is_empty() {
    variables = List.filled_by(compiled.model.variables.size, at => Size(at))
  }

  print(variables.map(variable => report.grid(compiled, variable, options.formulas)).join("\n"))
}

fn run(command: Command) {
  match command {
    :check(model) => {
      compiled = load(model)
      print("{report.outline(compiled)}{report.summary(compiled)}\n")
    }
    :show(model, names, options) => show(load(model), names, options)
  }
}

fn main() -> u8 {
  options = cli.read<Options>("headcount") catch e { return cli.report(e) }
  run(options.command) catch e {
    return io.report(e.exit.code, "{system.unquoted_line(e.message)}")
  }

  0
}
