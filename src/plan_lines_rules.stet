// What it means for each detail to stay with its own heading. Only claims use these.
part of plan_lines

// This is kept apart from Keyword.is_detail, so that the claims check that column.
spec fn adds_to_heading(line: Line) -> Bool { line.keyword is :relies_on | :any_of | :item }

// Whether the entry begins with a heading, and has only the kind of line that belongs below it.
spec fn is_well_formed(entry: Entry) -> Bool {
  not adds_to_heading(entry.heading) and every line in entry.details {
    match entry.heading.keyword {
      :safeguard | :service => line.keyword is :relies_on | :any_of
      :cause | :consequence => line.keyword is :item
      else => false
    }
  }
}

// Whether no commented-out heading lies between a line that adds to a heading and the line above.
spec fn stay_below_own_headings(lines: [Line], written: [Text]) -> Bool {
  every at, line in lines {
    if adds_to_heading(line) {
      has_no_commented_heading(written, last_number(lines[..at]), line.number - 1)
    }
  }
}

spec fn has_no_commented_heading(written: [Text], from: Int, to: Int) -> Bool {
  every index in 0..written.size {
    if from <= index < to { not is_commented_heading(written[index]) }
  }
}

spec fn last_number(lines: [Line]) -> Int { lines.last()?.number else 0 }
