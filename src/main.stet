// warnarea MARKS POPULATION --corners N
//
// Prints a warning area's polygons as GeoJSON, and a summary on standard error.
import cli
import io
import system
import ./advisory { Advisory }
import ./ascii_grid { GridError }
import ./frame { Frame }
import ./geometry { CornerLimit }
import ./report

// Draws polygons with few corners around the marked cells of a grid, and prints them as GeoJSON.
data Options {
  marks: cli.File,       // an ESRI ASCII grid, in which values above zero mark the cells to warn
  population: cli.File,  // an ESRI ASCII grid of the people in the same cells
  corners: CornerLimit,  // the most corners that a polygon may have, from 3 up
}

Options is cli.Cli {
  marks as "MARKS", population as "POPULATION", corners as "-c --corners N"
}

type Failure = nothing_safe(Text) | bad_input(Text) | write_failed(Text)

fn read_grid<T: Owned>(file: cli.File, parse: fn(Str) -> (Frame, T) fails GridError) -> (Frame, T) {
  text = io.read_text(file.path()) catch e { fail Failure.bad_input("{e.unquoted()}") }
  parse(text) catch e { fail Failure.bad_input("{file}: {e.message}") }
}

fn run(options: Options) {
  (frame, marks) = read_grid(options.marks, text => ascii_grid.read_marks(text))
  (other_frame, population) =
    read_grid(options.population, text => ascii_grid.read_population(text))
  if not frame.matches(other_frame) {
    fail Failure.bad_input("the grids differ in their size, position or cell size")
  }

  advisory = Advisory.draw(marks, options.corners, population) catch e {
    fail Failure.nothing_safe(report.comparison(e.verdicts, frame))
  }

  io.write_stdout("{report.geojson(advisory, frame)}\n") catch e {
    fail Failure.write_failed("{e}")
  }

  io.print_error(report.summary(advisory, frame))
}

fn report_error(exit_code: u8, message: Str) -> u8 {
  io.report(exit_code, "warnarea: {system.unquoted_line(message)}")
}

fn main() -> u8 {
  options = cli.read<Options>("warnarea") catch e { return cli.report(e) }
  run(options) catch failure {
    return match failure {
      :nothing_safe(comparison) => {
        io.print_error(comparison)
        report_error(1, "neither outline passed the checks, so nothing is published")
      }
      :bad_input(message) => report_error(2, message)
      :write_failed(message) => report_error(3, "the output is incomplete: {message}")
    }
  }

  0
}
