// The end of a run's output. A test may print without end, so only the last MiB is searched.

const searched_bytes = 1 << 20

// The byte before that MiB shows whether it begins in the middle of a line.
const needed_bytes = searched_bytes + 1

pub type Tail { pub readonly bytes: List<u8> = [] }

pub fn Tail.new() -> Tail { Tail {} }

pub fn Tail.add(edit self, chunk: [u8]) {
  // Nothing is lost from the last MiB, or the byte before it.
  claim @bytes.last_items(1_048_577) == (old @bytes + chunk).last_items(1_048_577)

  @bytes.extend(chunk)

  // Dropping the front moves the rest, so that's only done once there's as much to drop as to move.
  if @bytes.size >= 2 * needed_bytes { @bytes.remove_range(0, @bytes.size - needed_bytes) }
}

pub fn Tail.last_mib(self) -> [u8] { @bytes.last_items(searched_bytes) }

// The last MiB, less a line that it cuts in two, which would look like a different complaint each
// time. That line stays if it's all there is.
pub fn Tail.whole_lines(self) -> [u8] {
  kept = @last_mib()
  before = @bytes[..@bytes.size - kept.size]
  if before.is_empty() or before.ends_with("\n") { return kept }
  (cut_line, rest) = kept.cut('\n')
  if rest is some(lines) and not lines.is_empty() { lines } else { cut_line }
}
