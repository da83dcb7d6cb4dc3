test packet_bytes {
  1, 0    => 41
  1460, 0 => 1500
  1461, 1 => 41
  2920, 1 => 1500
}

test "bytes count once, however often and in whatever order they arrive" {
  var segments = Segments(3000), progress = List<Int>()
  for segment in [2, 2, 0, 0, 1, 1] {
    segments.add(segment)
    progress.push(segments.bytes_in_order())
  }

  expect progress == [0, 0, 1460, 1460, 3000, 3000]
  expect segments.is_complete()
}
