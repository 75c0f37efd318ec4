// Takes a printed report apart, for the tests that read one.

// This is one cause, or the trials that were cut off. The code comes between the two lists of
// lines.
pub data Section { heading: List<Text>, code: Text, details: List<Text> }

pub data Printed { summary: List<Text>, sections: List<Section> }

const code_label = "Replay code: "

pub fn Printed.new(report: Str) -> Printed {
  parts = report.split_text("\n\n").map(part => part.lines().map(line => "{line}"))
  Printed { summary: parts[0], sections: parts[1..].map(lines => section_of(lines)) }
}

fn section_of(lines: [Text]) -> Section {
  at = lines.find_where(line => line.starts_with(code_label)) else panic("a section has a code")
  Section {
    heading: lines[..at],
    code: lines[at].trim_prefix(code_label),
    details: lines[at + 1..],
  }
}

// Returns what follows "Cause 1: ", which is how a replay words its result. A cut-off has none.
pub fn Section.cause(self) -> Str? {
  if @heading[0].starts_with("Cause ") { @heading[0].cut_text(": ").1 } else { none }
}
