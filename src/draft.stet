// The batch that a connection is building. It's kept nowhere else, so it ends with the connection.
// All that opens, spoils or ends one is decided here.
must not panic

import ./batch { Step }
import ./requests { BadRequest, Request }

// Claims write the 1,000 of README.md and not this name, so that a slip here fails a proof.
// Otherwise it would change the rule along with the code.
pub const max_steps = 1_000

// A script may send a whole batch before it reads a reply, so after a slip none of it may run.
pub type Draft = no_batch | open(List<Step>) | spoiled

pub type Mistake = no_batch | in_batch | batch_full | spoiled

pub fn Draft.begin(edit self) {
  if self is not :no_batch {
    self = :spoiled
    fail Mistake.in_batch
  }

  self = :open([])
}

// Returns the step's number.
pub fn Draft.note(edit self, take step: Step) -> Int {
  match edit self {
    :no_batch => fail Mistake.no_batch
    :spoiled => fail Mistake.spoiled
    :open(steps) if steps.size >= max_steps => {
      self = :spoiled
      fail Mistake.batch_full
    }
    :open(steps) => {
      steps.push(step)
      steps.size
    }
  }
}

// A malformed line spoils any batch. The lines after a malformed BEGIN were meant as steps and
// mustn't run singly, so that opens a batch that's already spoiled.
pub fn Draft.note_malformed(edit self, problem: BadRequest) {
  if self is not :no_batch or problem is :bad_begin { self = :spoiled }
}

pub fn Draft.steps(self) -> List<Step> {
  match self {
    :no_batch => fail Mistake.no_batch
    :spoiled => fail Mistake.spoiled
    :open(steps) => steps
  }
}

// Ends the batch, even if it's spoiled, and returns the steps to commit.
pub fn Draft.finish(edit self) -> List<Step> { replace(edit self, :no_batch).steps() }

pub fn Draft.abort(edit self) {
  if self is :no_batch { fail Mistake.no_batch }
  self = :no_batch
}

// ## Terms for claims

// Says what a well-formed request makes of the connection's batch, whatever its reply.
pub spec fn is_after_request(after: Draft, request: Request, before: Draft) -> Bool {
  match request {
    :change(command) => is_noted(after, :change(command), before)
    :expectation(expected) => is_noted(after, :expectation(expected), before)
    :begin => if before is :no_batch { after is :open([]) } else { after is :spoiled }
    :commit | :abort => after is :no_batch
    :check | :list_bundles | :list_free_ports => after == before
  }
}

// The 1_000 is kept apart from `max_steps`, which it checks.
spec fn is_noted(after: Draft, step: Step, before: Draft) -> Bool {
  :open(steps) = before else return after == before
  if steps.size < 1_000 { after is :open(now) and now == steps + [step] } else { after is :spoiled }
}

// Says what a malformed line makes of the connection's batch.
pub spec fn is_after_malformed(after: Draft, problem: BadRequest, before: Draft) -> Bool {
  after
    == if before is :no_batch and problem is not :bad_begin {
      Draft.no_batch
    } else {
      Draft.spoiled
    }
}
