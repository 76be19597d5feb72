test "a line at the very start of the last MiB is whole, wherever the front was last dropped" {
  last_mib = "first\n".pad_end(1 << 20, '!')
  output = "x".repeat(each(0, (1 << 20) - 1, 1 << 20, (1 << 20) + 1, 3 << 20)) + "\n" + last_mib
  var tail = Tail.new()
  for chunk in output.bytes.chunks(each(65_536, 5 << 20)) {
    tail.add(chunk)
    expect tail.bytes.size <= (2 << 20) + 1
  }

  expect tail.last_mib() == last_mib.bytes and tail.whole_lines() == last_mib.bytes
}
