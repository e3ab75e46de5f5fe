// How `Driver.feed` works through a buffer, a block of samples at a time.
//
// The journal is only for the proofs. Each function here takes some of the run's samples, and
// claims that the driver and the receiver then have just what the model gives for them.

part of flywheel

// Whether the driver has taken the journal's samples, and the receiver has been told their news.
internal spec fn Driver.has_taken(self, journal: Journal) -> Bool {
  @is_at(journal.run, journal.taken) and identical(journal.told, journal.run.news(journal.taken))
}

// The same, when these samples come next, and the first of them has this index.
spec fn Driver.is_ready(self, journal: Journal, index: Int, stamps: [u32], lines: [Lines]) -> Bool {
  @has_taken(journal)
    and journal.taken == index <= 1 << 56
    and journal.run.has(index, stamps, lines)
}

spec fn Driver.has_kept(self, journal: Journal, before: Journal) -> Bool {
  @has_taken(journal) and identical(journal.run, before.run)
}

// Every call of `receive` has to go through here, or the journal wouldn't show it.
inline fn tell<E>(
  index: Size,
  report: Report,
  edit journal: ProofOnly<Journal>,
  receive: fn(Size, Report) fails E,
) fails E {
  claim identical(journal, Journal {
    ..old journal,
    told: old journal.told + [News { index, report }],
  })

  journal = proof_only(Journal { ..journal, told: journal.told + [News { index, report }] })
  receive(index, report)
}

// Takes whole blocks where it can, and pushes what's left over.
fn Driver.feed_from<E>(
  edit self,
  stamps: [u32],
  lines: [Lines],
  from: Size,
  edit journal: ProofOnly<Journal>,
  receive: fn(Size, Report) fails E,
) fails E {
  require stamps.size == lines.size, from <= stamps.size
  proved require @has_taken(journal) and journal.taken == from and journal.run.has(0, stamps, lines)
  claim @has_kept(journal, old journal)
  claim if succeeds { journal.taken == stamps.size } else { journal.ends_at_news() }

  var at = from
  while at < stamps.size {
    // The driver and the receiver have had just the samples before `at`.
    invariant @has_kept(journal, old journal) and journal.taken == at and at <= stamps.size
    decreases stamps.size - at

    if stamps.size - at >= long_block { at = @feed_long(stamps, lines, at, edit journal, receive) }
    if short_block <= stamps.size - at < long_block {
      block_end = at + short_block
      at += @feed_short(stamps[at..block_end], lines[at..block_end], at, edit journal, receive)
    }

    end = min(at + long_block, stamps.size)
    if at < end {
      @push_leftovers(stamps[at..end], lines[at..end], at, edit journal, receive)
    }

    at = end
  }
}

// A `simd fn` is never inlined. If this loop were, its caller would reload the driver's fields
// after every block. Here and below, `offset` is where these samples begin in the caller's buffer.
simd fn Driver.push_leftovers<E>(
  edit self,
  stamps: [u32],
  lines: [Lines],
  offset: Size,
  edit journal: ProofOnly<Journal>,
  receive: fn(Size, Report) fails E,
) fails E {
  require stamps.size == lines.size, offset + stamps.size <= 1 << 56
  proved require @is_ready(journal, offset, stamps, lines)
  claim @has_kept(journal, old journal)
  claim if succeeds { journal.taken == offset + stamps.size } else { journal.ends_at_news() }

  @push_each(stamps, lines, offset, edit journal, receive)
}

inline fn Driver.push_each<E>(
  edit self,
  stamps: [u32],
  lines: [Lines],
  offset: Size,
  edit journal: ProofOnly<Journal>,
  receive: fn(Size, Report) fails E,
) fails E {
  require stamps.size == lines.size, offset + stamps.size <= 1 << 56
  proved require @is_ready(journal, offset, stamps, lines)
  claim @has_kept(journal, old journal)
  claim if succeeds { journal.taken == offset + stamps.size } else { journal.ends_at_news() }

  for i, stamp in stamps {
    invariant @has_kept(journal, old journal) and journal.taken == offset + i

    spec before = self
    report = @push(stamp, lines[i])
    proof sample_is_next(before, self, report, journal.run, offset + i)
    journal = proof_only(journal.at(offset + i + 1))
    if report.step == :illegal or report.is_after_lapse or report.reading is not none {
      tell(offset + i, report, edit journal, receive)
    }
  }
}

// Takes long blocks until they run out or a sample has to be pushed, and returns where it stopped.
simd fn Driver.feed_long<E>(
  edit self,
  stamps: [u32],
  lines: [Lines],
  from: Size,
  edit journal: ProofOnly<Journal>,
  receive: fn(Size, Report) fails E,
) -> Size fails E {
  require stamps.size == lines.size, from + long_block <= stamps.size
  proved require @has_taken(journal) and journal.taken == from and journal.run.has(0, stamps, lines)
  claim if succeeds { from <= result <= stamps.size }
  claim @has_kept(journal, old journal)
  claim if succeeds { journal.taken == result } else { journal.ends_at_news() }

  var at = from
  loop {
    decreases stamps.size - at

    // This loop calls nothing, so the driver stays in registers.
    while @skim<long_block>(stamps[at..at + long_block], lines[at..at + long_block], edit journal) {
      invariant @has_kept(journal, old journal) and journal.taken == at

      at += long_block
      if at + long_block > stamps.size { return at }
    }

    end = at + long_block
    at += @feed_block<long_block, E>(stamps[at..end], lines[at..end], at, edit journal, receive)
    if at < end or at + long_block > stamps.size { return at }
  }
}

simd fn Driver.feed_short<E>(
  edit self,
  stamps: [u32],
  lines: [Lines],
  offset: Size,
  edit journal: ProofOnly<Journal>,
  receive: fn(Size, Report) fails E,
) -> Size fails E {
  require stamps.size == short_block, lines.size == short_block, offset + short_block <= 1 << 56
  proved require @is_ready(journal, offset, stamps, lines)
  claim if succeeds { result <= short_block }
  claim @has_kept(journal, old journal)
  claim if succeeds { journal.taken == offset + result } else { journal.ends_at_news() }

  @feed_block<short_block, E>(stamps, lines, offset, edit journal, receive)
}

simd fn Driver.skim_short(
  edit self,
  stamps: [u32],
  lines: [Lines],
  edit journal: ProofOnly<Journal>,
) -> Bool {
  require stamps.size == short_block, lines.size == short_block
  proved require @is_ready(journal, journal.taken, stamps, lines)
  claim @has_kept(journal, old journal)
  claim journal.taken == old journal.taken + if result { short_block } else { 0 }

  @skim<short_block>(stamps, lines, edit journal)
}

// Takes a block that ends before anything is due, or else returns false and changes nothing.
inline fn Driver.skim<n>(
  edit self,
  stamps: [u32],
  lines: [Lines],
  edit journal: ProofOnly<Journal>,
) -> Bool {
  require stamps.size == n, lines.size == n
  proved require @is_ready(journal, journal.taken, stamps, lines)
  claim never allocates
  claim @has_kept(journal, old journal)
  claim journal.taken == old journal.taken + if result { n } else { 0 }

  end = @timer.count_at(stamps[n - 1])
  if end >= u64(@watch.due_count) { return false }
  block = Block.of<n>(stamps, lines, @timer, @sampling.longest_gap, @decoder.lines, @watch.heading)
    else return false
  spec (run, start) = (journal.run, journal.taken)
  proof block_begins(self, block, run, start, stamps, lines, end)
  @skip<n>(block, stamps, lines, Count(end), proof_only(start), edit journal)
  true
}

// Takes a block along with its readings, and returns how many samples it took. It leaves anything
// rare to `push`, such as an illegal step, a lapse, a stop or the end of a spoiled gap.
inline fn Driver.feed_block<n, E>(
  edit self,
  stamps: [u32],
  lines: [Lines],
  offset: Size,
  edit journal: ProofOnly<Journal>,
  receive: fn(Size, Report) fails E,
) -> Size fails E {
  require stamps.size == n, lines.size == n, offset + n <= 1 << 56
  proved require @is_ready(journal, offset, stamps, lines)
  claim if succeeds { result <= n }
  claim @has_kept(journal, old journal)
  claim if succeeds { journal.taken == offset + result } else { journal.ends_at_news() }

  wide_end = @timer.count_at(stamps[n - 1])
  if wide_end >= u64(@watch.stop_count) { return 0 }
  end = Count(wide_end)
  var block = Block.of<n>(
    stamps, lines, @timer, @sampling.longest_gap, @decoder.lines, @watch.heading,
  ) else return 0
  if block.edges != 0 and not @speedometer.is_gap_sound { return 0 }

  spec run = journal.run
  proof block_begins(self, block, run, offset, stamps, lines, end)
  while block.edges != 0 and end >= @watch.due_count {
    // The block has just the samples that the driver hasn't taken.
    invariant @has_kept(journal, old journal)
    invariant @is_within(block, run, offset, journal.taken - offset, n, end)
    decreases block.edges

    proof ticks_to_end(self, block, run, offset, journal.taken - offset, stamps, lines, end)
    index = block.first_edge_within<n>(end - @watch.due_count, stamps, @timer) else break
    report =
      @skip_to_edge<n>(edit block, index, stamps, lines, end, proof_only(offset), edit journal)
    if report.reading is not none { tell(offset + index, report, edit journal, receive) }
  }

  proof none_due_before(self, block, run, offset, n, end)
  @skip<n>(block, stamps, lines, end, proof_only(offset), edit journal)
  n
}

// Takes the samples up to and including the first edge that's due. Here and below, `start` is where
// the block begins in the run.
inline fn Driver.skip_to_edge<n>(
  edit self,
  edit block: Block,
  index: Size,
  stamps: [u32],
  lines: [Lines],
  end: Count,
  start: ProofOnly<Int>,
  edit journal: ProofOnly<Journal>,
) -> Report {
  require stamps.size == n, lines.size == n, index < n
  proved require @has_taken(journal) and journal.run.has(start, stamps, lines)
  proved require @is_within(block, journal.run, start, journal.taken - start, n, end)
  proved require has_bit(block.edges, index) and @is_none_due(block, journal.run, start, index)
  claim identical(journal, (old journal).at(start + index + 1))
  claim @is_at(journal.run, journal.taken)
    and @is_within(block, journal.run, start, index + 1, n, end)
  claim identical(
    journal.run.news(journal.taken),
    if result.reading is none {
      journal.told
    } else {
      journal.told + [News { index: start + index, report: result }]
    },
  )
  claim block.edges < old block.edges

  spec (run, from, before, whole) = (journal.run, journal.taken - start, self, block)
  proof edge_is_reached(self, block, run, start, from, n, end, index)
  moved = block.move_at(index)
  @timer.advance_to(@timer.count_up_to(end, stamps[index]))
  @decoder.skip(lines[index], block.split_through(index))
  proof edge_is_sampled(before, self, run, start + index, moved)
  report = @take_edge(moved)
  proof sample_is_in_run(self, report, run, start + index)
  journal = proof_only(journal.at(start + index + 1))
  report
}

// Jumps to the end of a block that has nothing left to report.
inline fn Driver.skip<n>(
  edit self,
  block: Block,
  stamps: [u32],
  lines: [Lines],
  end: Count,
  start: ProofOnly<Int>,
  edit journal: ProofOnly<Journal>,
) {
  require stamps.size == n, lines.size == n
  proved require @has_taken(journal) and journal.run.has(start, stamps, lines)
  proved require @is_within(block, journal.run, start, journal.taken - start, n, end)
  proved require @is_none_due(block, journal.run, start, n)
  claim @has_kept(journal, old journal) and journal.taken == start + n

  proof end_is_reached(
    self,
    block,
    journal.run,
    start,
    journal.taken - start,
    n,
    end,
    block.last_edge<n>(),
  )
  @decoder.skip(lines[n - 1], block.moved())
  @watch.turn_to(block.heading(@watch.heading))
  if block.last_edge<n>() is some(index) {
    @watch.pass_edge(@timer.count_up_to(end, stamps[index]))
  }

  @timer.advance_to(end)
  journal = proof_only(journal.at(start + n))
}
