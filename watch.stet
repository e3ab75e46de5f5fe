// Picks out the few samples that the speedometer has to see.
//
// Between two readings, an ordinary step only changes the heading, or the time of the last new
// edge. The watch keeps those two, with no branch on the step, since nothing could predict one. It
// needn't count the edges, because the position and the heading say which was crossed last.
//
// Its times are the timer's counts. It may pick out a sample for nothing, but mustn't miss one.

must only panic explicitly

import ./model { Meter }
import ./quadrature { Move, Step, illegal_move, move_of, step_of }
import ./sampling { Sampling }
import ./speed { Speedometer }
import ./timer { Count, Timer }

// The last step that moved. Before the first, it's a move that no legal step can repeat.
pub type Heading = Move where it != 0

const no_heading = illegal_move

pub spec fn step_for(heading: Heading) -> Step {
  if heading == no_heading { :still } else { step_of(heading) }
}

pub type Watch {
  pub readonly heading: Heading,
  pub readonly edge_count: Count,

  // A new edge from the first of these on is picked out, and so is any sample from the second on.
  // New edges put off a stop, so the second is only the earliest that one could come.
  pub readonly due_count: Count,
  pub readonly stop_count: Count,

  // The last edge that the speedometer knows to have been crossed.
  pub readonly known_edge: Int,
}
  claim @due_count <= @stop_count

// Starts from a speedometer that has just taken the timer's latest sample.
pub fn Watch.new(speedometer: Speedometer, timer: Timer, position: Int) -> Watch {
  proved require speedometer.last_edge_at <= timer.now()

  heading = if speedometer.heading == :still { no_heading } else { move_of(speedometer.heading) }
  due_time = if speedometer.is_gap_sound { speedometer.reading_time() } else { u64(timer.now()) }
  stop_time = if speedometer.is_idle() { u64.max_value() } else { speedometer.stop_time() }
  Watch {
    heading,
    edge_count: speedometer.last_edge_at + timer.first_count,
    due_count: timer.deadline(min(due_time, stop_time)),
    stop_count: timer.deadline(stop_time),
    known_edge: last_crossed(position, heading),
  }
}

// The same, in fewer steps, when that sample was a new edge and the heading is already its own.
pub inline fn Watch.restart_at_edge(
  edit self,
  speedometer: Speedometer,
  timer: Timer,
  position: Int,
) {
  @edge_count = timer.count
  @due_count = timer.deadline(min(speedometer.reading_time(), speedometer.stop_time()))
  @stop_count = timer.deadline(speedometer.stop_time())
  @known_edge = last_crossed(position, @heading)
}

pub data PickedOut {}

// Takes a sample that the speedometer needn't see, or else fails and changes nothing. The compiler
// takes a failure to be rare, so it keeps a caller's loop in registers. With a Bool, it doesn't.
pub inline fn Watch.let_pass(edit self, count: u64, moved: Move, timer: Timer, sampling: Sampling)
    fails PickedOut {
  // Testing for a lapse here, first and by itself, is fastest. In `push`, it slows every sample.
  if sampling.is_lapse(timer.ticks_until(count)) { fail PickedOut {} }
  edge_count = if moved == @heading { count } else { u64(@edge_count) }
  heading = if moved != 0 { moved } else { @heading }
  if moved == illegal_move { fail PickedOut {} }

  // Until something is due, one comparison does for both.
  if count >= u64(@due_count) and (count >= u64(@stop_count) or moved == @heading) {
    fail PickedOut {}
  }

  (@edge_count, @heading) = (Count(edge_count), heading)
}

pub inline fn Watch.turn_to(edit self, heading: Heading) { @heading = heading }

pub inline fn Watch.pass_edge(edit self, count: Count) { @edge_count = count }

// The new edges that the speedometer hasn't heard of, going forward, less those going back.
pub inline fn Watch.edges_to(self, position: Int) -> Int {
  last_crossed(position, @heading).checked_sub(@known_edge)
    else panic("a window has under 2^63 counts")
}

// Tells the speedometer of the samples that have passed.
pub fn Watch.update(self, edit speedometer: Speedometer, timer: Timer, position: Int) {
  proved require speedometer.last_edge_at + timer.first_count <= @edge_count

  // While the gap is spoiled no edge passes, but the very first step may have.
  edges = if speedometer.is_gap_sound { @edges_to(position) } else { 0 }
  heading = if @heading == no_heading { :still } else { step_of(@heading) }
  speedometer.skip(heading, edges, @edge_count - timer.first_count)
}

// What the speedometer would hold if it had seen every sample.
pub spec fn Watch.model(self, speedometer: Speedometer, timer: Timer, position: Int) -> Meter {
  edges = if speedometer.is_gap_sound { position + Int(@heading < 0) - @known_edge } else { 0 }
  speedometer.model().skipped(step_for(@heading), edges, @edge_count - timer.first_count)
}

// An edge's number is the position just above it, so chatter doesn't change this.
inline fn last_crossed(position: Int, heading: Move) -> Int {
  position.checked_add(Int(heading < 0)) else panic("the wheel has turned under 2^63 counts")
}
