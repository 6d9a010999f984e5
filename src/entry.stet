// What the engine logs and runs. A batch is one entry, so neither a crash nor another client can
// come between its steps.
must not panic

import bytes { Bytes }
import ./batch { Refused, Step }
import ./chassis { Chassis }
import ./commands { Command, Report }

pub type Work = single(Command) | batch(List<Step>)

pub data Entry { work: Work }

// Releases from before batches logged a bare Command.
pub Entry is Bytes {
  is_saved = true
  version = 2
  fn upgrade(take old: Command) -> Entry { Entry { work: :single(old) } }
}

pub fn Entry.run(self, edit state: Chassis) -> Report {
  // An entry is run once, as what it is, and gives that run's report. A batch calls `apply` too.
  claim before commands.apply(_, command) {
    @work is :batch(_) or (@work == :single(command) and not commands.apply called)
  }

  claim before batch.run(_, steps) {
    @work is :batch(logged) and logged == steps and not batch.run called
  }

  claim if fails { identical(state, old state) }
  claim if succeeds and @work is :batch(_) {
    last batch.run returned report and identical(result, report)
  }

  claim if succeeds and @work is :single(_) {
    last commands.apply returned report and identical(result, report)
  }

  match @work {
    :single(command) => commands.apply(edit state, command) catch reason { fail Refused { reason } }
    :batch(steps) => batch.run(edit state, steps)
  }
}
