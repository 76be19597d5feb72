// What a group shows of its first run's complaints.

// An exception comes before its trace, and a test runner sums up at the end. So the first and the
// last complaints are shown, and the start of each.
const shown_at_each_end = 6
const max_shown_bytes = 300

pub type Excerpt { pub readonly complaints: List<Text>, left_out: Size }

pub fn Excerpt.of(complaints: [Text]) -> Excerpt {
  first = complaints.first_items(shown_at_each_end)
  last = complaints[first.size..].last_items(shown_at_each_end)
  shown = first + last
  left_out = complaints.size - shown.size
  Excerpt {
    complaints: shown.map(complaint => copy complaint.first_bytes(max_shown_bytes)),
    left_out,
  }
}

// Returns its lines for the report.
pub fn Excerpt.lines(self) -> List<Text> {
  if @complaints.is_empty() { return ["  It printed nothing."] }
  var lines = @complaints.map(complaint => "  | {complaint}")
  if @left_out > 0 {
    lines.insert(
      shown_at_each_end,
      "  ({@left_out.with_noun("more complaint", "more complaints")})",
    )
  }

  lines
}
