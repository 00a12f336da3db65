// Which items the results so far have taken, and so how much room is left for another span.

pub type Room {
  // No span has fewer items than this.
  pub readonly shortest: Int,
  pub readonly is_taken: List<Bool>,
}
  claim @shortest >= 1

  // Taken items come in runs of at least the shortest length.
  claim every before in 0..@is_taken.size {
    every after in before..min(before + @shortest + 1, @is_taken.size) {
      @is_taken[before] or @is_taken[after] or @is_clear(before, after)
    }
  }

pub spec fn Room.is_clear(self, start: Int, end: Int) -> Bool {
  0 <= start <= end <= @is_taken.size and every at in start..end { not @is_taken[at] }
}

internal fn Room.new(size: Size, shortest: Int) -> Room {
  proved require shortest >= 1

  claim result.shortest == shortest and result.is_taken.size == size and result.is_clear(0, size)

  Room { shortest, is_taken: List.filled(size, false) }
}

internal fn Room.reserve(edit self, start: Int, end: Int) {
  proved require 0 <= start and start + @shortest <= end <= @is_taken.size

  claim @shortest == old @shortest and @is_taken.size == (old @is_taken).size
  claim every at, is_taken in @is_taken { is_taken == (start <= at < end or (old @is_taken)[at]) }

  for at in start..end { @is_taken[at] = true }
}

// Whether a span of the shortest length still fits here. No result fits between its first and last
// items, so only those need a look.
internal fn Room.fits(self, start: Int) -> Bool {
  claim result == @is_clear(start, start + @shortest)

  0 <= start <= @is_taken.size - @shortest
    and not @is_taken[start]
    and not @is_taken[start + @shortest - 1]
}

// How far a span that fits here can go toward this end, before it meets a result.
internal fn Room.last_clear_end(self, start: Int, end: Int) -> Size {
  proved require @is_clear(start, start + @shortest) and start + @shortest <= end <= @is_taken.size

  claim start + @shortest <= result <= end and @is_clear(start, result)
  claim result == end or @is_taken[result]

  from = start + @shortest
  if @is_taken[from..end].find(true) is some(offset) { from + offset } else { end }
}
