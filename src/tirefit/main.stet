// tirefit --limits LIMITS BUS
//
// Exits with 0 if the bus may run as it stands, 1 if it's off the road, 2 if it couldn't be judged,
// and 3 if the report couldn't be written.
import cli
import io
import system
import tirefit
import tirefit/checks
import tirefit/fleet
import tirefit/inspections
import tirefit/report

// Judges the tires on a bus, and plans swaps or spares that would improve its verdict.
data Options {
  bus: cli.FileOrDash,  // the bus's tires and spares, in JSON, or - for standard input
  limits: cli.File,     // the fleet's limits, in JSON
}

Options is cli.Cli { bus as "BUS", limits as "--limits FILE" }

// The search has no time limit, so it never starts until the verdict and the faults have been
// written.
claim before tirefit.advise(inspection, limits) {
  io.write_stdout(
    report.judgment_text(inspection.axles, checks.check_bus(inspection.axles, limits))
  ) returned _
}

fn complain(exit_code: u8, message: Str) -> u8 {
  io.report(exit_code, "tirefit: {system.unquoted_line(message)}")
}

fn main() -> u8 {
  // Once a bus has been read, 0 always means that it may run, and 1 that it may not.
  claim every inspections.read(_) returned inspection {
    every fleet.read(_) returned limits {
      result == 3
        or result
          == if checks.check_bus(inspection.axles, limits).verdict is :off_the_road { 1 } else { 0 }
    }
  }

  options = cli.read<Options>("tirefit") catch e { return cli.report(e) }
  limits = fleet.read(io.read(options.limits.path())) catch e { return complain(2, "limits: {e}") }
  inspection = inspections.read(io.reader_or_stdin(options.bus.path()).read_all()) catch e {
    return complain(2, "bus: {e}")
  }

  judgment = checks.check_bus(inspection.axles, limits)
  {
    io.write_stdout(report.judgment_text(inspection.axles, judgment))
    io.write_stdout(report.outlook_text(tirefit.advise(inspection, limits)))
  } catch e {
    return complain(3, "the report is incomplete: {e}")
  }

  if judgment.verdict is :off_the_road { 1 } else { 0 }
}
