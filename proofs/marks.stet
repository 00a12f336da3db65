// A lemma that connects the items that a Room has marked to the results that took them.

part of search

spec fn are_marked(chosen: [Span], room: Room) -> Bool {
  every at, is_taken in room.is_taken {
    is_taken == any span in chosen { span.start <= at < span.end }
  }
}

proof fn clear_span_overlaps_none(span: Span, chosen: [Span], room: Room) {
  require are_marked(chosen, room), room.is_clear(span.start, span.end), span.start < span.end
  require every taken in chosen { taken.start < taken.end }

  claim every taken in chosen { not overlap(taken, span) }

  prove every taken in chosen {
    if overlap(taken, span) { room.is_taken[max(taken.start, span.start)] }
  }
}
