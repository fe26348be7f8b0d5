// tirefit --limits LIMITS [--fit] BUS
// tirefit --limits LIMITS [--fit] --depot DEPOT
//
// Exits with 0 if every bus may run as it stands, 1 if any is off the road, 2 if they couldn't be
// judged, and 3 if the report couldn't be written.
import cli
import io
import system
import tirefit
import tirefit/checks
import tirefit/depots { Depot }
import tirefit/faults { Standard }
import tirefit/fleet { Limits }
import tirefit/inspections { Inspection }
import tirefit/report

// Judges the tires on a bus or a depot's buses, and plans swaps or spares to improve each verdict.
data Options {
  bus: cli.FileOrDash?,  // the bus's tires and spares, in JSON, or - for standard input
  depot: cli.FileOrDash?,  // in place of BUS, several buses and the rack that they share
  fit: Bool,  // plan to leave a bus that's off the road fit, however many more wheels it takes
  limits: cli.File,  // the fleet's limits, in JSON
} where (bus is none) != (depot is none), "give either BUS or --depot, and not both"

Options is cli.Cli {
  bus as "BUS"
  depot as "--depot FILE"
  limits as "--limits FILE"
}

// The search has no time limit, so it never starts until the verdict and the faults have been
// written.
claim before tirefit.advise(inspection, limits, _) {
  io.write_stdout(
    report.judgment_text(inspection.axles, checks.check_bus(inspection.axles, limits))
  ) returned _
}

claim before tirefit.advise_depot(depot, limits, _) {
  io.write_stdout(report.depot_judgment_text(depot, checks.check_depot(depot, limits))) returned _
}

spec fn all_may_run(depot: Depot, limits: Limits) -> Bool {
  every bus in depot.buses { checks.check_bus(bus.axles, limits).verdict != :off_the_road }
}

fn complain(exit_code: u8, message: Str) -> u8 {
  io.report(exit_code, "tirefit: {system.unquoted_line(message)}")
}

fn main() -> u8 {
  // Once a bus has been read, 0 always means that it may run, and 1 that it may not.
  claim every inspections.read(_) returned inspection {
    every fleet.read(_) returned limits {
      result == 3
        or result
          == if checks.check_bus(inspection.axles, limits).verdict is :off_the_road { 1 } else { 0 }
    }
  }

  // Once a depot has been read, 0 always means that every bus may run, and 1 that one may not.
  claim every depots.read(_) returned depot {
    every fleet.read(_) returned limits {
      result == 3 or result == if all_may_run(depot, limits) { 0 } else { 1 }
    }
  }

  // Otherwise only an option's last file would be read, and the others silently ignored.
  options = cli.read<Options>("tirefit", reject_repeats: true) catch e { return cli.report(e) }
  limits = fleet.read(io.read(options.limits.path())) catch e { return complain(2, "limits: {e}") }
  kind: Kind = if options.depot is none { :bus } else { :depot }
  file = options.depot else options.bus else panic("the options have a bus or a depot")
  subject = read_subject(kind, file) catch e { return complain(2, "{kind.name}: {e}") }

  (judgment_text, may_run) = subject.judged(limits)
  {
    io.write_stdout(judgment_text)
    io.write_stdout(subject.outlook_text(limits, aim: if options.fit { :fit } else { :passes }))
  } catch e {
    return complain(3, "the report is incomplete: {e}")
  }

  if may_run { 0 } else { 1 }
}

// What the command is asked to judge.
type Kind = bus | depot
type Subject = bus(Inspection) | depot(Depot)

fn read_subject(kind: Kind, file: cli.FileOrDash) -> Subject {
  source = io.reader_or_stdin(file.path()).read_all()
  match kind {
    :bus => :bus(inspections.read(source))
    :depot => :depot(depots.read(source))
  }
}

// Returns the first part of the report, and whether every bus may run as it stands.
fn Subject.judged(self, limits: Limits) -> (Text, Bool) {
  match self {
    :bus(inspection) => {
      judgment = checks.check_bus(inspection.axles, limits)
      (report.judgment_text(inspection.axles, judgment), judgment.verdict != :off_the_road)
    }
    :depot(depot) => {
      judgments = checks.check_depot(depot, limits)
      may_run = judgments.all(judgment => judgment.verdict != :off_the_road)
      (report.depot_judgment_text(depot, judgments), may_run)
    }
  }
}

// Searches for plans, and returns the rest of the report.
fn Subject.outlook_text(self, limits: Limits, aim: Standard) -> Text {
  match self {
    :bus(inspection) => report.outlook_text(tirefit.advise(inspection, limits, aim))
    :depot(depot) => report.depot_outlook_text(tirefit.advise_depot(depot, limits, aim))
  }
}
