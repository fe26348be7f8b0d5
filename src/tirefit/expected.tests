// What the command is expected to print. It's written out here, apart from report.stet.
import server/scenarios { CommandResult }

pub const fit = CommandResult { stdout: "FIT\n" }

pub fn refusal(message: Str) -> CommandResult {
  CommandResult { exit_code: 2, stderr: "tirefit: {message}\n" }
}

// A plan with a step for each wheel. The bus is fit afterward, unless there are faults to watch.
pub fn plan(steps: List<Text>, to_watch: List<Text> = []) -> Text {
  var text = "Plan, for {steps.size.with_noun("wheel", "wheels")}:\n"
  for step in steps { text.add("  {step}\n") }
  text.add("\nAfterward: {if to_watch.is_empty() { "FIT" } else { "WATCH" }}\n")
  for fault in to_watch { text.add("  watch  {fault}\n") }
  text
}

// The step that mounts a spare, in place of the `outgoing` tire if there's one.
pub fn mount(position: Str, spare: Str, outgoing: Str? = none) -> Text {
  fate = if outgoing is some(serial) { " {serial} leaves the bus." } else { "" }
  "At {position}, mount spare {spare}.{fate}"
}

// The fault of a half-worn tire at 2LO, beside one that isn't.
pub fn half_worn_fault(outer: Str, inner: Str) -> Text {
  "2LO ({outer}), 2LI ({inner})  treads in the pair differ by 2.5 mm (watch above 2 mm)"
}

pub fn one_half_worn(spare: Str, beside: Str) -> Text {
  plan([mount("2LO", spare)], [half_worn_fault(spare, beside)])
}

pub fn two_half_worn(outer: Str, inner: Str, outgoing: Str) -> Text {
  plan([mount("2LO", outer), mount("2LI", inner, outgoing)])
}

// The fault of an `entries.uneven` bus. `gap` pads it to line up with a wider row.
pub fn uneven_fault(prefix: Str, gap: Str = "") -> Text {
  "1L ({prefix}1){gap}  grooves differ by 3 mm (watch above 2 mm): worn on one shoulder, so check the alignment"
}

pub const cannot_pass = "No plan: no swaps or spares would get the whole bus to pass.\n"
pub const cannot_be_fit = "No plan: the bus may run, but no swaps or spares would make it fit.\n"
pub const goes_without = "No plan: the spares that it needs go to other buses.\n"

pub fn report_without_2lo(outlook_text: Str) -> CommandResult {
  CommandResult {
    exit_code: 1,
    stdout: "OFF THE ROAD\n  off the road  2LO  no tire\n\n{outlook_text}",
  }
}

// A depot's report has one of these for each bus that isn't fit, and then the totals.
pub fn section(name: Str, outlook: Str) -> Text { "Bus {name}:\n{outlook}\n" }

pub fn totals(running: Str, left: Str) -> Text {
  "Buses that may run afterward: {running}\nSpares left: {left}\n"
}
