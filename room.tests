test "the room from each start is what a direct look finds" (spans: List<(u8, u8)>) {
  (size, shortest) = (30, each(1, 2, 5))
  var room = Room.new(size, shortest), taken = Set<Int>()
  for (from, extra) in spans.first_items(4) {
    start = Int(from) % (size - shortest + 1)
    end = min(start + shortest + Int(extra) % 3, size)
    room.reserve(start, end)
    for at in start..end { taken.add(at) }
  }

  for start in 0..=size - shortest {
    var end = start
    while end < size and not taken.has(end) { end += 1 }
    expect room.fits(start) == (end - start >= shortest)
    if room.fits(start) { expect room.last_clear_end(start, size) == end }
  }
}
