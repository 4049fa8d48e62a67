// One row of knitting, across all of its sleeves. It knows which stitch holds which loop, and
// nothing of where they lie.

// How a stitch is made. The numbers are those of loops in the row below. An increase is drawn up
// from between two loops, or cast on at an edge, so it holds none.
pub type Move = increase | knit(Int) | merge(Int, Int)

pub fn Move.holds(self, loop_number: Int) -> Bool {
  match self {
    :increase => false
    :knit(only) => loop_number == only
    :merge(left, right) => loop_number == left or loop_number == right
  }
}

pub spec fn Move.times_through(self, loop_number: Int) -> Int {
  claim result >= 0 and (result > 0) == @holds(loop_number)

  match self {
    :increase => 0
    :knit(only) => Int(loop_number == only)
    :merge(left, right) => Int(loop_number == left) + Int(loop_number == right)
  }
}

// The centimeters of yarn that the move takes.
pub fn Move.yarn(self) -> Size {
  claim result > 0

  match self {
    :knit(_) => 4
    :increase | :merge(_, _) => 5
  }
}

pub data Stitch { move: Move, ball: Int }

// What has become of a loop. One that's held has the number of the stitch that holds it.
pub type Fate = waiting | held(Int) | finished_off

// `below` has the fate of each loop of the row before.
pub type Row { pub readonly below: List<Fate>, pub readonly stitches: List<Stitch> = [] }
  // A loop that's called held really has a stitch through it.
  claim every number, fate in @below {
    if fate is :held(by) {
      0 <= by < @stitches.size and @stitches[by].move.holds(number)
    }
  }
  // A stitch only goes through loops that are its own, so no loop is used twice.
  claim every by, stitch in @stitches {
    every number, fate in @below {
      if stitch.move.holds(number) { fate == :held(by) }
    }
  }
  claim @stitches.size
    == @below.count(is_held) + @stitches.count(is_increase) - @stitches.count(is_merge)

fn is_held(fate: Fate) -> Bool { fate is :held(_) }
fn is_finished_off(fate: Fate) -> Bool { fate is :finished_off }
fn is_increase(stitch: Stitch) -> Bool { stitch.move is :increase }
fn is_merge(stitch: Stitch) -> Bool { stitch.move is :merge(_, _) }

pub fn Row.new(loops_below: Size) -> Row {
  claim result.stitches.is_empty() and result.below.size == loops_below
  claim every fate in result.below { fate == :waiting }

  Row { below: List.filled(loops_below, Fate.waiting) }
}

pub fn Row.increases(self) -> Int { @stitches.count(is_increase) }

// A row loses a loop when two are merged, and when one is finished off.
pub fn Row.decreases(self) -> Int { @stitches.count(is_merge) + @below.count(is_finished_off) }

pub fn Row.is_waiting(self, loop_number: Int) -> Bool {
  0 <= loop_number < @below.size and @below[loop_number] == :waiting
}

pub fn Row.allows(self, move: Move) -> Bool {
  match move {
    :increase => true
    :knit(only) => @is_waiting(only)
    :merge(left, right) => left != right and @is_waiting(left) and @is_waiting(right)
  }
}

pub fn Row.add(edit self, stitch: Stitch) {
  proved require @allows(stitch.move)
  claim @stitches == old @stitches + [stitch]
  claim @below.size == old @below.size

  held = Fate.held(@stitches.size)
  match stitch.move {
    :increase => {}
    :knit(only) => @below[only] = held
    :merge(left, right) => {
      @below[left] = held
      @below[right] = held
    }
  }

  @stitches.push(stitch)
}

// Finishes off the loops that no stitch took, and only those.
pub fn Row.close(edit self) {
  claim @stitches == old @stitches and @below.size == old @below.size
  claim every number, fate in old @below {
    @below[number] == (if fate == :waiting { Fate.finished_off } else { fate })
  }

  claim @stitches.size == @below.size + @increases() - @decreases()

  @below = @below.map(fate => if fate == :waiting { Fate.finished_off } else { fate })
}
