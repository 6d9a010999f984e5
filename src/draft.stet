// The batch that a connection is building. It's kept nowhere else, so it ends with the connection.
must not panic

import ./batch { Step }

pub const max_steps = 1_000

// A script may send a whole batch before it reads a reply, so after a slip none of it may run.
pub type Draft = no_batch | open(List<Step>) | spoiled

pub type Mistake = no_batch | in_batch | batch_full | spoiled

pub fn Draft.begin(edit self) {
  if self is not :no_batch {
    self = :spoiled
    fail Mistake.in_batch
  }

  self = :open([])
}

// Returns the step's number.
pub fn Draft.note(edit self, take step: Step) -> Int {
  match edit self {
    :no_batch => fail Mistake.no_batch
    :spoiled => fail Mistake.spoiled
    :open(steps) if steps.size >= max_steps => {
      self = :spoiled
      fail Mistake.batch_full
    }
    :open(steps) => {
      steps.push(step)
      steps.size
    }
  }
}

pub fn Draft.steps(self) -> List<Step> {
  match self {
    :no_batch => fail Mistake.no_batch
    :spoiled => fail Mistake.spoiled
    :open(steps) => steps
  }
}

// Ends the batch, even if it's spoiled, and returns the steps to commit.
pub fn Draft.finish(edit self) -> List<Step> { replace(edit self, :no_batch).steps() }

pub fn Draft.abort(edit self) {
  if self is :no_batch { fail Mistake.no_batch }
  self = :no_batch
}
