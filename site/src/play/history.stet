// The steps that Undo can take back.
import ../fit/body { Body }

pub const most_steps = 30

// `body` is as it was before the step.
pub data Step { body: Body }

// The latest step is last.
pub type History { pub readonly steps: List<Step> = [] }

pub fn History.new() -> History { History {} }

// If there's no room, the oldest step is forgotten.
pub fn History.record(edit self, take step: Step) {
  if @steps.size == most_steps { @steps.remove(0) }
  @steps.push(step)
}

pub fn History.pop(edit self) -> Step? { @steps.pop() }
