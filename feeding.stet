// How `Driver.feed` works through a buffer, a block of samples at a time.

part of flywheel

// Takes whole blocks where it can, and pushes what's left over.
fn Driver.feed_from<E>(
  edit self,
  stamps: [u32],
  lines: [Lines],
  from: Size,
  receive: fn(Size, Report) fails E,
) fails E {
  require stamps.size == lines.size, from <= stamps.size

  var at = from
  while at < stamps.size {
    decreases stamps.size - at

    if stamps.size - at >= long_block { at = @feed_long(stamps, lines, at, receive) }
    if short_block <= stamps.size - at < long_block {
      at += @feed_short(stamps[at..at + short_block], lines[at..at + short_block], at, receive)
    }

    end = min(at + long_block, stamps.size)
    if at < end {
      @push_leftovers(stamps[at..end], lines[at..end], at, receive)
    }

    at = end
  }
}

// A `simd fn` is never inlined. If this loop were, its caller would reload the driver's fields
// after every block. Here and below, `offset` is where these samples begin in the caller's buffer.
simd fn Driver.push_leftovers<E>(
  edit self,
  stamps: [u32],
  lines: [Lines],
  offset: Size,
  receive: fn(Size, Report) fails E,
) fails E {
  require stamps.size == lines.size, offset + stamps.size <= 1 << 56

  @push_each(stamps, lines, offset, receive)
}

inline fn Driver.push_each<E>(
  edit self,
  stamps: [u32],
  lines: [Lines],
  offset: Size,
  receive: fn(Size, Report) fails E,
) fails E {
  require stamps.size == lines.size, offset + stamps.size <= 1 << 56

  for i, stamp in stamps {
    report = @push(stamp, lines[i])
    if report.step == :illegal or report.reading is not none { receive(offset + i, report) }
  }
}

// Takes long blocks until they run out or a sample has to be pushed, and returns where it stopped.
simd fn Driver.feed_long<E>(
  edit self,
  stamps: [u32],
  lines: [Lines],
  from: Size,
  receive: fn(Size, Report) fails E,
) -> Size fails E {
  require stamps.size == lines.size, from + long_block <= stamps.size
  claim if succeeds { from <= result <= stamps.size }

  var at = from
  loop {
    decreases stamps.size - at

    // This loop calls nothing, so the driver stays in registers.
    while @skim<long_block>(stamps[at..at + long_block], lines[at..at + long_block]) {
      at += long_block
      if at + long_block > stamps.size { return at }
    }

    end = at + long_block
    at += @feed_block<long_block, E>(stamps[at..end], lines[at..end], at, receive)
    if at < end or at + long_block > stamps.size { return at }
  }
}

simd fn Driver.feed_short<E>(
  edit self,
  stamps: [u32],
  lines: [Lines],
  offset: Size,
  receive: fn(Size, Report) fails E,
) -> Size fails E {
  require stamps.size == short_block, lines.size == short_block, offset + short_block <= 1 << 56
  claim if succeeds { result <= short_block }

  @feed_block<short_block, E>(stamps, lines, offset, receive)
}

simd fn Driver.skim_short(edit self, stamps: [u32], lines: [Lines]) -> Bool {
  require stamps.size == short_block, lines.size == short_block

  @skim<short_block>(stamps, lines)
}

// Takes a block that ends before anything is due, or else returns false and changes nothing.
inline fn Driver.skim<n>(edit self, stamps: [u32], lines: [Lines]) -> Bool {
  require stamps.size == n, lines.size == n
  claim never allocates

  end = @timer.count_at(stamps[n - 1])
  if end >= u64(@watch.due_count) { return false }
  block = Block.of<n>(stamps, lines, @timer, @decoder.lines, @watch.heading) else return false
  @skip<n>(block, stamps, lines, Count(end))
  true
}

// Takes a block along with its readings, and returns how many samples it took. It leaves anything
// rare to `push`, such as an illegal step, a stop or the end of a spoiled gap.
inline fn Driver.feed_block<n, E>(
  edit self,
  stamps: [u32],
  lines: [Lines],
  offset: Size,
  receive: fn(Size, Report) fails E,
) -> Size fails E {
  require stamps.size == n, lines.size == n, offset + n <= 1 << 56
  claim if succeeds { result <= n }

  wide_end = @timer.count_at(stamps[n - 1])
  if wide_end >= u64(@watch.stop_count) or @watch.wants_every_sample() { return 0 }
  end = Count(wide_end)
  var block = Block.of<n>(stamps, lines, @timer, @decoder.lines, @watch.heading) else return 0
  if block.edges != 0 and not @speedometer.is_gap_sound { return 0 }

  while block.edges != 0 and end >= @watch.due_count {
    invariant block.edges == 0 or @speedometer.is_gap_sound
    decreases block.edges

    index = block.first_edge_within<n>(end - @watch.due_count, stamps, @timer) else break
    moved = block.move_at(index)
    @timer.advance_to(@timer.count_up_to(end, stamps[index]))
    @decoder.skip(lines[index], block.split_through(index))
    report = @take_edge(moved)
    if report.reading is not none { receive(offset + index, report) }
    if @watch.wants_every_sample() { return index + 1 }
  }

  @skip<n>(block, stamps, lines, end)
  n
}

// Jumps to the end of a block that has nothing left to report.
inline fn Driver.skip<n>(edit self, block: Block, stamps: [u32], lines: [Lines], end: Count) {
  require stamps.size == n, lines.size == n
  proved require end >= @timer.count
  proved require block.edges == 0 or @speedometer.is_gap_sound

  @decoder.skip(lines[n - 1], block.moved())
  @watch.turn_to(block.heading(@watch.heading))
  if block.last_edge<n>() is some(index) {
    @watch.pass_edge(@timer.count_up_to(end, stamps[index]))
  }

  @timer.advance_to(end)
}
