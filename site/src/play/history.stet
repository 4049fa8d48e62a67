// The steps that Undo can take back.
import ../fit/body { Body }
import ../fit/gauge { Gauge }
import ../fit/pattern { Pattern }
import ./face { Opening }
import ./knitter { Knitter }
import ./leftovers { Portion, yarn_in }
import ./needles { Needles }

pub const most_steps = 30

// How things were before a step. `knitter` has the cardigan that the step unraveled, if there was
// one. Its balls have gone back to the basket, and `needles` says which they were.
pub data Step {
  body: Body,
  opening: Opening,
  gauge: Gauge,
  knitter: Knitter?,
  needles: List<Needles>,
}

// Its cardigan was planned for this very body, collar and gauge, and holds no ball.
spec fn Step.is_sound(self) -> Bool {
  knitter = @knitter else return true
  @opening is :collared(collar)
    and identical(knitter.pattern, Pattern(@body, collar, @gauge))
    and knitter.needles.size == 0
}

spec fn Step.yarn_taken(self, id: Int) -> Int { @knitter?.yarn_taken(id) else 0 }

fn Step.portions(self) -> List<Portion> { @knitter?.portions() else [] }

// The latest step is last.
pub type History { pub readonly steps: List<Step> = [] }
  claim every step in @steps { step.is_sound() }

pub fn History.new() -> History { History {} }

// How much of a ball's yarn is in the cardigans that Undo could bring back.
pub spec fn History.yarn_taken(self, id: Int) -> Int { @steps.sum(step => step.yarn_taken(id)) }

pub fn History.portions(self) -> List<Portion> {
  claim every id: Int { yarn_in(result, id) == @yarn_taken(id) }

  @steps.flat_map(step => step.portions())
}

// The balls that half-done cardigans would carry on from. If they were knitted with meanwhile, they
// couldn't give that yarn a second time.
pub fn History.ball_ids(self) -> List<Int> {
  @steps.flat_map(step => step.needles.map(pair => pair.ball.id))
}

// Whether this is the other with one more step, and without its oldest if there was no room.
pub spec fn History.is_a_step_past(self, other: History) -> Bool {
  forgotten = if other.steps.size == most_steps { 1 } else { 0 }
  @steps.size > 0 and identical(@steps[..@steps.size - 1], other.steps[forgotten..])
}

// If there's no room, the oldest step is forgotten, and its cardigan is unraveled for good.
pub fn History.record(edit self, take step: Step, edit unraveled_yarn: List<Portion>) {
  proved require step.is_sound()

  if @steps.size == most_steps { unraveled_yarn.append(@steps.remove(0).portions()) }
  @steps.push(step)
}

pub fn History.pop(edit self) -> Step {
  proved require not @steps.is_empty()

  @steps.remove(@steps.size - 1)
}
