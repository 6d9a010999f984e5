// What the engine logs and runs. A batch is one entry, so neither a crash nor another client can
// come between its steps.
must not panic

import bytes { Bytes }
import ./batch { Refused, Step }
import ./chassis { Chassis }
import ./commands { Command, Report }

pub type Work = single(Command) | batch(List<Step>)

pub data Entry { work: Work }

// Releases from before batches logged a bare Command.
pub Entry is Bytes {
  is_saved = true
  version = 2
  fn upgrade(take old: Command) -> Entry { Entry { work: :single(old) } }
}

pub fn Entry.run(self, edit state: Chassis) -> Report {
  match @work {
    :single(command) => commands.apply(edit state, command) catch reason { fail Refused { reason } }
    :batch(steps) => batch.run(edit state, steps)
  }
}
