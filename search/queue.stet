// The spans that are waiting their turn, best first.
//
// Long results leave most spans no room, and one sweep of the queue is far quicker than popping all
// of those. Sweeps change no result, so their schedule is only a matter of speed.

part of search

// A sweep looks at every span and may drop none, so it waits until a share of the queue has been
// popped for lack of room. A pop costs many times what a look does, so one in 16 is enough to cover
// the first sweep, and waiting for more would lose much of what that saves.
const first_sweep_divisor = 16

// Later sweeps are less likely to pay, since each leaves a queue in which at least half of the
// spans have room. Waiting for one in 4 shrinks the queue by a quarter between them, so all the
// sweeps together look at no more than about four times the spans that it began with.
const later_sweep_divisor = 4

type Queue { heap: Heap<Span>, pops_until_sweep: Size }
  claim is_heap(@heap.items(), is_better)
  claim every span in @heap.items() { span.end > 0 }

spec fn Queue.spans(self) -> [Span] { @heap.items() }

spec fn Queue.sum_of_ends(self) -> Int { @spans().sum(span => span.end) }

fn Queue.new(take spans: List<Span>) -> Queue {
  proved require every span in spans { span.end > 0 }

  claim is_permutation(result.spans(), old spans)

  pops_until_sweep = spans.size / first_sweep_divisor
  Queue { heap: Heap.of(spans, is_better), pops_until_sweep }
}

fn Queue.push(edit self, span: Span) {
  proved require span.end > 0

  claim is_permutation(@spans(), (old self).spans() + [span])
  claim @sum_of_ends() == (old self).sum_of_ends() + span.end

  @heap.push(span, is_better)
}

// Removes and returns the best span whose start still has room. It may drop any that have none.
fn Queue.pop_best(edit self, room: Room) -> Span? {
  spec before = (old self).spans()

  claim every span in @spans() { before.has(span) }
  claim every span in before {
    @spans().has(span)
      or result == span
      or not room.is_clear(span.start, span.start + room.shortest)
  }

  claim if result is some(best) {
    before.has(best)
      and room.is_clear(best.start, best.start + room.shortest)
      and @sum_of_ends() + best.end <= (old self).sum_of_ends()
      and every span in @spans() { is_as_good(best, span) }
  } else {
    @spans().is_empty()
  }

  loop {
    decreases @heap.size

    invariant @sum_of_ends() <= (old self).sum_of_ends()
    invariant every span in @spans() { before.has(span) }
    invariant every span in before {
      @spans().has(span) or not room.is_clear(span.start, span.start + room.shortest)
    }

    best = try @heap.pop(is_better)
    if room.fits(best.start) { return best }
    if @pops_until_sweep > 1 { @pops_until_sweep -= 1 } else { @sweep(room) }
  }
}

// Drops the spans that have no room left, if that's most of them. Otherwise it wouldn't be worth
// putting the queue in order again.
fn Queue.sweep(edit self, room: Room) {
  spec before = (old self).spans()

  claim every span in @spans() { before.has(span) }
  claim every span in before {
    @spans().has(span) or not room.is_clear(span.start, span.start + room.shortest)
  }

  claim @heap.size <= (old @heap).size
  claim @sum_of_ends() <= (old self).sum_of_ends()

  if @heap.unordered().count(span => room.fits(span.start)) < @heap.size / 2 {
    var spans = replace(edit @heap, Heap()).into_list()
    spans.retain(span => room.fits(span.start))
    @heap = Heap.of(spans, is_better)
  }

  @pops_until_sweep = @heap.size / later_sweep_divisor
}
