// Turns the states of an encoder's two lines into a position.
//
// Going forward, line A leads, so the states (A, then B) run 00, 10, 11, 01 and round again.

must only panic explicitly

// The state of both lines, with A in bit 1 and B in bit 0.
pub type Lines = u8 where it <= 3

// What the wheel did between two samples. If both lines changed, there's no telling which way it
// went, so the step is illegal.
pub type Step = still | forward | back | illegal

// A row for each old state, and a column for each new one, both in the order 00, 01, 10, 11.
const steps: [[Step; 4]; 4] = [
  [:still, :back, :forward, :illegal],
  [:forward, :still, :illegal, :back],
  [:back, :illegal, :still, :forward],
  [:illegal, :forward, :back, :still],
]

// A step as a number. Unless it's illegal, that's how far it moves the count.
pub type Move = i8 where -1 <= it <= 2

pub const illegal_move: Move = 2

// The same table as one row of bytes, which a vector instruction can look up too.
pub const moves: [Move; 16] = encode_steps()

fn encode_steps() -> [Move; 16] {
  var encoded = [Move(0); 16]
  for i in 0..16 { encoded[i] = move_of(steps[i / 4][i % 4]) }
  encoded
}

pub table move_of(step: Step) -> Move {
  :still   => 0
  :forward => 1
  :back    => -1
  :illegal => illegal_move
}

// This isn't a table, since the compiler can see through an `if` to a caller's test of the step.
pub inline fn step_of(moved: Move) -> Step {
  if moved == illegal_move { return :illegal }
  if moved == 0 { :still } else if moved > 0 { :forward } else { :back }
}

// What the lines show when the wheel is at a count. This describes the encoder, for the claims.
pub spec fn lines_at(count: Int) -> Int {
  match count.floor_mod(4) {
    0 => 0b00
    1 => 0b10
    2 => 0b11
    else => 0b01
  }
}

pub spec fn both_changed(before: Lines, after: Lines) -> Bool {
  before / 2 != after / 2 and before % 2 != after % 2
}

pub fn step_between(before: Lines, after: Lines) -> Step {
  claim (result == :illegal) == both_changed(before, after)
  claim (result == :still) == (before == after)
  claim (result == :forward)
    == any count in 0..4 { before == lines_at(count) and after == lines_at(count + 1) }

  steps[before][after]
}

pub inline fn move_between(before: Lines, after: Lines) -> Move {
  claim result == move_of(step_between(before, after))

  moves[Int(before) * 4 + after]
}

pub type Decoder {
  pub readonly lines: Lines,
  pub readonly position: Int = 0,
  pub readonly illegal_steps: Int = 0,
}

// The position starts at 0, whatever the lines show.
pub fn Decoder.new(lines: Lines) -> Decoder { Decoder { lines } }

// After an illegal step, counting carries on from the new state.
pub fn Decoder.push(edit self, lines: Lines) -> Step {
  claim @lines == lines and result == step_between(old @lines, lines)
  claim (result == :illegal) == both_changed(old @lines, lines)
  claim if both_changed(old @lines, lines) { @position == old @position }
  claim @illegal_steps == old @illegal_steps + if result == :illegal { 1 } else { 0 }

  // The position follows a wheel that has moved by at most one count.
  claim every count: Int {
    every moved in -1..=1 {
      if old @lines == lines_at(count) and lines == lines_at(count + moved) {
        @position == old @position + moved
      }
    }
  }

  step = step_between(@lines, lines)
  @lines = lines
  match step {
    :still => {}
    :forward => @position += 1
    :back => @position -= 1
    :illegal => @illegal_steps += 1
  }

  step
}

// Jumps over samples that had no illegal step, given the last one's lines and how far they moved.
pub inline fn Decoder.skip(edit self, lines: Lines, moved: Int) {
  @lines = lines
  @position = @position.checked_add(moved) else panic("the wheel has turned under 2^63 counts")
}
