// earthgrid DESIGN [OPTIONS]
//
// Exits with 0 if the design passes, 1 if it fails, 2 if it can't be read or solved, and 3 if
// output was lost.
import cli
import io
import system
import ./design { Design }
import ./design_file { Invalid }
import ./outcome { Outcome }
import ./report
import ./sampling { TooManySamples }
import ./solver { Crowded }
import ./picture

// Solves a buried grid, and adds copper where step or touch voltages are too high.
data Options {
  design: cli.File,  // the design file
  check: Bool,       // judge the design as it's drawn, and add nothing
  svg: cli.File?,    // save a picture of the surface voltage
}

Options is cli.Cli { design as "DESIGN" }

type Failure = refused(Text) | output_lost(Text)

fn read_design(file: cli.File) -> Design {
  text = io.read_text(file.path()) catch e { fail Failure.refused("{e}") }
  design_file.parse(text) catch e {
    fail Failure.refused(if e.line is some(line) { "line {line}: {e.message}" } else { e.message })
  }
}

fn solve(design: Design, may_add: Bool) -> Outcome {
  outcome.solve(design, may_add) catch e {
    fail Failure.refused(match e {
      Crowded(crowded) =>
        "line {design.lines[crowded.conductor]}: this lies inside other metal, and can't be solved"
      TooManySamples(_) => "the samples won't fit in memory; set a wider `sample`"
    })
  }
}

fn save(file: cli.File, text: Str) {
  io.save_or_print(file.path(), add => add(text)) catch e { fail Failure.output_lost("{e}") }
}

fn refuse_to_overwrite(design: cli.File, output: cli.File?) {
  file = output else return
  is_design = io.is_same_file(design.path(), file.path()) catch e { fail Failure.refused("{e}") }
  if is_design { fail Failure.refused("an output would overwrite the design") }
}

// Returns whether the design passes.
fn run(options: Options) -> Bool {
  refuse_to_overwrite(options.design, options.svg)
  solved = solve(read_design(options.design), not options.check)
  if options.svg is some(file) { save(file, picture.draw(solved)) }
  io.with_stdout(add => add(report.text(solved))) catch e { fail Failure.output_lost("{e}") }
  solved.finished.passes
}

fn main() -> u8 {
  options = cli.read<Options>("earthgrid") catch e { return cli.report(e) }
  passes = run(options) catch failure {
    return match failure {
      :refused(message) => io.report(2, "earthgrid: {system.unquoted_line(message)}")
      :output_lost(message) =>
        io.report(3, "earthgrid: output was lost: {system.unquoted_line(message)}")
    }
  }

  if passes { 0 } else { 1 }
}
