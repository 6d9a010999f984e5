// The batch that a connection is building. It's kept nowhere else, so it ends with the connection.
must not panic

import ./batch { Step }

pub type Draft = no_batch | open(List<Step>)

pub type Mistake = no_batch | in_batch

pub fn Draft.begin(edit self) {
  if self is not :no_batch { fail Mistake.in_batch }
  self = :open([])
}

// Returns the step's number.
pub fn Draft.note(edit self, take step: Step) -> Int {
  match edit self {
    :no_batch => fail Mistake.no_batch
    :open(steps) => {
      steps.push(step)
      steps.size
    }
  }
}

// Ends the batch, and returns the steps to commit.
pub fn Draft.finish(edit self) -> List<Step> {
  match replace(edit self, :no_batch) {
    :no_batch => fail Mistake.no_batch
    :open(steps) => steps
  }
}

pub fn Draft.abort(edit self) {
  if self is :no_batch { fail Mistake.no_batch }
  self = :no_batch
}
