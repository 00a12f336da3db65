// Lemmas that connect the items that a Room has marked to the results that took them.

part of search

proof fn clear_span_overlaps_none(span: Span, chosen: [Span], room: Room) {
  require are_marked(chosen, room), room.is_clear(span.start, span.end), span.start < span.end
  require every taken in chosen { taken.start < taken.end }

  claim every taken in chosen { not overlap(taken, span) }

  prove every taken in chosen {
    if overlap(taken, span) { room.is_taken[max(taken.start, span.start)] }
  }
}

proof fn Limits.spans_without_room_can_go(
  self,
  before: [Span],
  after: [Span],
  chosen: [Span],
  candidates: [Span],
  room: Room,
) {
  require are_marked(chosen, room), every taken in chosen { is_cut_from(taken, candidates) }
  require every taken in chosen {
    every span in before { is_as_good(taken, span) }
  }

  require every span in before {
    0 <= span.start
      and span.start + room.shortest <= span.end <= room.is_taken.size
      and (after.has(span) or not room.is_clear(span.start, span.start + room.shortest))
  }

  claim every other: Span {
    if other.end - other.start >= room.shortest and @is_pending(other, before, candidates) {
      @is_pending(other, after, candidates) or @is_displaced(other, chosen)
    }
  }
}
