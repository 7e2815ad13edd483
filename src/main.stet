// warnarea MARKS POPULATION --corners N [--total N] [--polygons N] [--decimals N]
//
// Prints a warning area's polygons as GeoJSON, and a summary on standard error.
import cli
import io
import system
import ./advisory { Advisory }
import ./ascii_grid { GridError }
import ./drafts { has_old_outline }
import ./frame { Frame }
import ./geometry { CornerLimit }
import ./limits { DecimalLimit, Limits, PolygonLimit, TotalLimit }
import ./report

// Draws polygons with few corners around the marked cells of a grid, and prints them as GeoJSON.
data Options {
  marks: cli.File,          // an ESRI ASCII grid, in which values above zero mark the cells to warn
  population: cli.File,     // an ESRI ASCII grid of the people in the same cells
  corners: CornerLimit,     // the most corners that a polygon may have, from 3 up
  total: TotalLimit?,       // the most corners in all the polygons together, from 4 up
  polygons: PolygonLimit?,  // the most polygons, from 1 up
  decimals: DecimalLimit?,  // the most decimal places in a coordinate, from 0 to 8
}

Options is cli.Cli {
  marks as "MARKS",
  population as "POPULATION",
  corners as "-c --corners N",
  total as "--total N",
  polygons as "--polygons N",
  decimals as "--decimals N"
}

type Failure = nothing_safe(Text) | bad_input(Text) | write_failed(Text)

// What's printed is the advisory for the two files and the limits that the user named, on the marks
// file's own map. The rules that it keeps are those of the Advisory type.
spec fn is_advisory_for(printed: [u8], options: Options) -> Bool {
  any Advisory.draw(_, _, _, _) returned advisory {
    advisory.limits.corners == options.corners
      and advisory.limits.total == options.total
      and advisory.limits.polygons == options.polygons
      and advisory.limits.decimals == options.decimals
      and has_old_outline(advisory.drafts, advisory.marks, advisory.frame, advisory.limits)
      and any io.read_text(marks_path, _) returned marks_file {
        any io.read_text(population_path, _) returned population_file {
          marks_path == options.marks.path()
            and population_path == options.population.path()
            and is_drawn_from(printed, advisory, marks_file, population_file)
        }
      }
  }
}

spec fn is_drawn_from(
  printed: [u8],
  advisory: Advisory,
  marks_file: [u8],
  population_file: [u8],
) -> Bool {
  ascii_grid.has_marks(marks_file, advisory.frame, advisory.marks)
    and printed.strip_suffix("\n") is some(line)
    and report.shows(line, advisory.outline, advisory.frame)
    and any other: Frame {
      advisory.frame.has_cells_of(other)
        and ascii_grid.has_population(population_file, other, advisory.population)
    }
}

// Only `run` prints, apart from the help, and it's given the options that the user wrote.
claim before run(options) {
  any cli.read<Options>(_, _, _, _, _) returned parsed { identical(parsed, options) }
}

claim never uses Stdout except [run, cli.read, cli.report]

fn read_grid<T: Owned>(file: cli.File, parse: fn(Str) -> (Frame, T) fails GridError) -> (Frame, T) {
  text = io.read_text(file.path()) catch e { fail Failure.bad_input("{e.unquoted()}") }
  parse(text) catch e { fail Failure.bad_input("{file}: {e.message}") }
}

fn run(options: Options) {
  claim before io.write_stdout(printed) { is_advisory_for(printed, options) }
  claim never uses Stdout except [io.write_stdout]

  // An advisory that was drawn is never held back.
  claim if Advisory.draw returned _ { io.write_stdout.calls.size == 1 }

  (frame, marks) = read_grid(options.marks, text => ascii_grid.read_marks(text))
  (other_frame, population) =
    read_grid(options.population, text => ascii_grid.read_population(text))
  if not frame.check_has_cells_of(other_frame) {
    fail Failure.bad_input("the grids differ in their size, position or cell size")
  }

  limits = Limits(options.corners, options.total, options.polygons, options.decimals)
  advisory = Advisory.draw(marks, frame, limits, population) catch e {
    fail Failure.nothing_safe(report.comparison(e.verdicts, frame))
  }

  io.write_stdout("{report.geojson(advisory)}\n") catch e { fail Failure.write_failed("{e}") }

  io.print_error(report.summary(advisory))
}

fn report_error(exit_code: u8, message: Str) -> u8 {
  io.report(exit_code, "warnarea: {system.unquoted_line(message)}")
}

fn main() -> u8 {
  options = cli.read<Options>("warnarea") catch e { return cli.report(e) }
  run(options) catch failure {
    return match failure {
      :nothing_safe(comparison) => {
        io.print_error(comparison)
        report_error(1, "neither outline passed the checks, so nothing is published")
      }
      :bad_input(message) => report_error(2, message)
      :write_failed(message) => report_error(3, "the output is incomplete: {message}")
    }
  }

  0
}
