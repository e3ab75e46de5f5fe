// Lemmas for feeding.stet. A block has `size` samples and begins at the run's sample `start`, the
// driver has taken the first `from` of them, and `end` is the timer's count at the last.

part of flywheel

// The block has the samples that are left, and the wheel can't stop or end a spoiled gap in them.
spec fn Driver.is_within(
  self,
  block: Block,
  run: Run,
  start: Int,
  from: Int,
  size: Int,
  end: Int,
) -> Bool {
  has_samples(block, run, start, from, size)
    and end == run.timer.first_count + run.time(start + size)
    and end >= @timer.count
    and (@speedometer.is_idle() or end < @watch.edge_count + @speedometer.tuning.stop_after)
    and (block.edges == 0 or @speedometer.is_gap_sound)
}

// Whether none of the block's edges before this index is due.
spec fn Driver.is_none_due(self, block: Block, run: Run, start: Int, index: Int) -> Bool {
  every k in 0..index {
    if has_bit(block.edges, k) {
      run.timer.first_count + run.time(start + k + 1) < @watch.due_count
    }
  }
}

// The model has gone from one of a run's samples to the next.
proof fn sample_is_in_run(driver: Driver, report: Report, run: Run, index: Int) {
  require index >= 0,
    track_of(run.after(index)) == run.track(index),
    driver.timer.is_same_as(run.timer)
  require identical(
    (driver.model(), report),
    run.after(index).sample(run.time(index + 1), run.lines_at(index)),
  )

  claim driver.is_at(run, index + 1) and report.step == run.step(index)
  claim identical(
    run.news(index + 1),
    if is_news(report) { run.news(index) + [News { index, report }] } else { run.news(index) },
  )
}

internal proof fn sample_is_next(
  before: Driver,
  driver: Driver,
  report: Report,
  run: Run,
  index: Int,
) {
  require before.is_at(run, index), driver.timer.is_same_as(before.timer)
  require driver.timer.count == before.timer.count_at(run.stamp(index))
  require identical(
    (driver.model(), report),
    before.model().sample(driver.timer.now(), run.lines_at(index)),
  )

  claim driver.is_at(run, index + 1)
  claim identical(
    run.news(index + 1),
    if is_news(report) { run.news(index) + [News { index, report }] } else { run.news(index) },
  )

  sample_is_in_run(driver, report, run, index)
}

proof fn block_begins(
  driver: Driver,
  block: Block,
  run: Run,
  start: Int,
  stamps: [u32],
  lines: [Lines],
  end: Int,
) {
  require driver.is_at(run, start), run.has(start, stamps, lines)
  require stamps.size == short_block or stamps.size == long_block
  require block.is_of(
    stamps, lines, driver.timer, driver.sampling.longest_gap, driver.decoder.lines,
    driver.watch.heading,
  )
  require end == driver.timer.count_at(stamps[stamps.size - 1]), end < driver.watch.stop_count
  require block.edges == 0 or driver.speedometer.is_gap_sound
  claim driver.is_within(block, run, start, 0, stamps.size, end)

  block_has_samples(block, run, start, stamps, lines, driver.timer, driver.watch.heading)
  count_at_sample(run, driver.timer, start, start + stamps.size - 1)
}

proof fn none_due_before(driver: Driver, block: Block, run: Run, start: Int, size: Int, end: Int) {
  require end == run.timer.first_count + run.time(start + size)
  claim if block.edges == 0 or end < driver.watch.due_count {
    driver.is_none_due(block, run, start, size)
  }

  prove every k in 0..size { run.time(start + k + 1) <= run.time(start + size) } by {
    time_never_falls(run, start + k + 1, start + size)
  }
}

// The stamps show how long before the block's end each sample is.
proof fn ticks_to_end(
  driver: Driver,
  block: Block,
  run: Run,
  start: Int,
  from: Int,
  stamps: [u32],
  lines: [Lines],
  end: Int,
) {
  spec size = stamps.size

  require driver.is_within(block, run, start, from, size, end), run.has(start, stamps, lines)

  claim every k in 0..size {
    (stamps[size - 1] -% stamps[k]) & run.timer.mask
      == run.time(start + size) - run.time(start + k + 1)
  } by {
    time_never_falls(run, start, start + k + 1)
    stamps_give_gap(run, start + k, start + size - 1)
  }
}

// Nothing happens in the samples before the first edge that's due.
proof fn quiet_up_to(
  driver: Driver,
  block: Block,
  run: Run,
  start: Int,
  from: Int,
  size: Int,
  end: Int,
  to: Int,
) {
  require driver.is_at(run, start + from), driver.is_within(block, run, start, from, size, end)
  require from <= to <= size, driver.is_none_due(block, run, start, to)
  claim identical(run.after(start + to), quietly(driver.model(), run.track(start + to)))
  claim identical(run.news(start + to), run.news(start + from))
  claim driver.model().meter.last_edge_at <= run.track(start + to).last_edge_at

  time_never_falls(run, start + to, start + size)

  quiet_stretch(run, driver.model(), start + from, start + to)
}

proof fn count_in_block(
  driver: Driver,
  block: Block,
  run: Run,
  start: Int,
  from: Int,
  size: Int,
  end: Int,
  index: Int,
) {
  require driver.is_at(run, start + from), driver.is_within(block, run, start, from, size, end)
  require has_bit(block.edges, index)
  claim driver.timer.count_at(run.stamp(start + index))
    == run.timer.first_count + run.time(start + index + 1)
  claim from <= index < size and run.time(start + index + 1) <= run.time(start + size)

  time_never_falls(run, start, start + from)
  time_never_falls(run, start + index + 1, start + size)
  count_at_sample(run, driver.timer, start + from, start + index)
}

proof fn edge_is_reached(
  driver: Driver,
  block: Block,
  run: Run,
  start: Int,
  from: Int,
  size: Int,
  end: Int,
  index: Size,
) {
  require driver.is_at(run, start + from), driver.is_within(block, run, start, from, size, end)
  require has_bit(block.edges, index), driver.is_none_due(block, run, start, index)

  spec at = start + index
  claim identical(run.after(at), quietly(driver.model(), run.track(at)))
  claim identical(run.news(at), run.news(start + from))
  claim driver.timer.count_at(run.stamp(at)) == run.timer.first_count + run.time(at + 1) <= end
  claim run.is_new_edge(at) and step_of(block.move_at(index)) == run.step(at) and from <= index
  claim run.track(at + 1).position == driver.position() + block.first(index + 1).moved()
  claim not run.is_after_lapse(at) and track_of(run.after(at)) == run.track(at)
  claim driver.speedometer.is_gap_sound and not run.after(at).meter.is_silent(run.time(at + 1))

  count_in_block(driver, block, run, start, from, size, end, index)
  quiet_up_to(driver, block, run, start, from, size, end, index)
  steps_add_up(block, run, start, from, size, driver.watch.heading, index + 1)
}

// With only its timer and its decoder moved on to that edge, the driver takes it as the model does.
proof fn edge_is_sampled(before: Driver, driver: Driver, run: Run, index: Int, moved: Heading) {
  require index >= 0, identical(run.after(index), quietly(before.model(), run.track(index)))
  require not run.is_after_lapse(index), track_of(run.after(index)) == run.track(index)
  require run.is_new_edge(index), step_of(moved) == run.step(index)
  require before.speedometer.is_gap_sound, not run.after(index).meter.is_silent(run.time(index + 1))
  require identical(driver, Driver { ..before, timer: driver.timer, decoder: driver.decoder })
  require driver.timer.is_same_as(before.timer), driver.timer.now() == run.time(index + 1)
  require driver.decoder.lines == run.lines_at(index),
    driver.position() == run.track(index + 1).position
  require driver.illegal_steps() == before.illegal_steps()
  claim identical(
    driver.edge_taken(moved),
    run.after(index).sample(run.time(index + 1), run.lines_at(index)),
  )
}

proof fn end_is_reached(
  driver: Driver,
  block: Block,
  run: Run,
  start: Int,
  from: Int,
  size: Int,
  end: Int,
  last_edge: Size?,
) {
  require driver.is_at(run, start + from), driver.is_within(block, run, start, from, size, end)
  require driver.is_none_due(block, run, start, size)
  require if last_edge is some(index) { has_bit(block.edges, index) }
  require every k in 0..64 {
    if has_bit(block.edges, k) { last_edge is some(index) and k <= index }
  }

  spec track = run.track(start + size)
  claim identical(run.after(start + size), quietly(driver.model(), track))
  claim identical(run.news(start + size), run.news(start + from))
  claim track.position == driver.position() + block.moved()
  claim track.heading == step_for(block.heading(driver.watch.heading))
  claim if last_edge is some(index) {
    driver.timer.count_at(run.stamp(start + index))
      == run.timer.first_count + track.last_edge_at
      <= end
  } else {
    track.last_edge_at == driver.model().meter.last_edge_at
  }

  quiet_up_to(driver, block, run, start, from, size, end, size)
  steps_add_up(block, run, start, from, size, driver.watch.heading, 64)
  prove every i in start + from..start + size {
    run.is_new_edge(i) == has_bit(block.edges, i - start)
  }

  if last_edge is some(index) {
    count_in_block(driver, block, run, start, from, size, end, index)
    no_new_edge(run, start + index + 1, start + size)
  } else {
    no_new_edge(run, start + from, start + size)
  }
}
