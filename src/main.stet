// earthgrid DESIGN [OPTIONS]
//
// Exits with 0 if the design passes, 1 if it fails, 2 if it can't be read or solved, and 3 if
// output was lost.
import cli
import io
import system
import ./design { Design }
import ./design_file { Invalid }
import ./leakage
import ./model { Crowded }
import ./outcome { Outcome }
import ./picture
import ./report
import ./sampling { TooManySamples }

// Solves a buried grid, and adds copper where step or touch voltages are too high.
data Options {
  design: cli.File,    // the design file
  check: Bool,         // judge the design as it's drawn, and add nothing
  svg: cli.File?,      // save a picture of the surface voltage
  leakage: cli.File?,  // save each segment's leakage as CSV
}

Options is cli.Cli { design as "DESIGN" }

type Failure = refused(Text) | output_lost(Text)

fn read_design(file: cli.File) -> Design {
  text = io.read_text(file.path()) catch e { fail Failure.refused("{e}") }
  design_file.parse(text) catch e {
    fail Failure.refused(if e.line is some(line) { "line {line}: {e.message}" } else { e.message })
  }
}

fn solve(design: Design, may_add: Bool) -> Outcome {
  outcome.solve(design, may_add) catch e {
    fail Failure.refused(match e {
      Crowded(crowded) =>
        "line {design.lines[crowded.conductor]}: this lies inside other metal, and can't be solved"
      TooManySamples(_) => "the samples won't fit in memory; set a wider `sample`"
    })
  }
}

fn save(file: cli.File, text: Str) {
  io.save_or_print(file.path(), add => add(text)) catch e { fail Failure.output_lost("{e}") }
}

fn refuse_if_same(first: cli.File?, second: cli.File?, message: Str) {
  (some(a), some(b)) = (first, second) else return
  is_same = io.is_same_file(a.path(), b.path()) catch e { fail Failure.refused("{e}") }
  if is_same or a.text() == b.text() { fail Failure.refused(message) }
}

// Returns whether the design passes.
fn run(options: Options) -> Bool {
  claim if succeeds {
    any outcome.solve(design, may_add) returned solved {
      result == solved.finished.passes
        and may_add != options.check
        and any read_design(_) returned parsed { identical(parsed, design) }
    }
  }

  refuse_if_same(options.design, options.svg, "an output would overwrite the design")
  refuse_if_same(options.design, options.leakage, "an output would overwrite the design")
  refuse_if_same(options.svg, options.leakage, "both outputs are the same file")

  solved = solve(read_design(options.design), not options.check)
  if options.svg is some(file) { save(file, picture.draw(solved)) }

  // Two names for a new file can only be seen to be one once it exists.
  refuse_if_same(options.svg, options.leakage, "both outputs are the same file")
  if options.leakage is some(file) { save(file, leakage.csv(solved.finished)) }
  io.with_stdout(add => add(report.text(solved))) catch e { fail Failure.output_lost("{e}") }
  solved.finished.passes
}

fn main() -> u8 {
  // Without a run, 0 is for `--help`.
  claim if run called { (result == 0) == run returned true }

  options = cli.read<Options>("earthgrid") catch e { return cli.report(e) }
  passes = run(options) catch failure {
    return match failure {
      :refused(message) => io.report(2, "earthgrid: {system.unquoted_line(message)}")
      :output_lost(message) =>
        io.report(3, "earthgrid: output was lost: {system.unquoted_line(message)}")
    }
  }

  if passes { 0 } else { 1 }
}
