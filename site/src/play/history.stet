// The steps that Undo can take back.
import ../fit/body { Body }
import ./knitter { Knitter }
import ./leftovers { Portion, yarn_in }
import ./needles { Needles }

pub const most_steps = 30

// `body` is as it was before the step, and `knitter` has the cardigan that the step unraveled, if
// there was one. Its balls have gone back to the basket, and `needles` says which they were.
pub data Step { body: Body, knitter: Knitter? = none, needles: List<Needles> = [] }

spec fn Step.yarn_from(self, id: Int) -> Int { @knitter?.yarn_from(id) else 0 }

fn Step.portions(self) -> List<Portion> { @knitter?.portions() else [] }

// The latest step is last.
pub type History { pub readonly steps: List<Step> = [] }

pub fn History.new() -> History { History {} }

// How much of a ball's yarn is in the cardigans that Undo could bring back.
pub spec fn History.yarn_from(self, id: Int) -> Int { @steps.sum(step => step.yarn_from(id)) }

pub fn History.portions(self) -> List<Portion> {
  claim every id: Int { yarn_in(result, id) == @yarn_from(id) }

  @steps.flat_map(step => step.portions())
}

// The balls that half-done cardigans would carry on from. If they were knitted with meanwhile, they
// couldn't give that yarn a second time.
pub fn History.ball_ids(self) -> List<Int> {
  @steps.flat_map(step => step.needles.map(pair => pair.ball.id))
}

// If there's no room, the oldest step is forgotten, and its cardigan is `unraveled` for good.
pub fn History.record(edit self, take step: Step, edit unraveled: List<Portion>) {
  if @steps.size == most_steps { unraveled.append(@steps.remove(0).portions()) }
  @steps.push(step)
}

pub fn History.pop(edit self) -> Step {
  proved require not @steps.is_empty()

  @steps.remove(@steps.size - 1)
}
