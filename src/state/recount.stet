// The recount at a start, which fills the counts if an upgrade has dropped them.
part of state

// Brings History up to date with the log, which has to be done before any order or label is taken.
// Each batch is saved, so a start that's cut short is carried on by the next.
pub fn catch_up() {
  claim if succeeds { last State.events_behind returned left and left <= 0 }

  behind = database.state().events_behind()
  if behind > 0 {
    Log.line("counting {behind} stored orders and labels again before listening")
  }

  while database.state().events_behind() > 0 {
    database.change(rules.no_caller(), (state, _) => state.count_batch())
  }
}

fn State.count_batch(edit self) {
  claim if (old self).is_in_step() { @is_in_step() }
  claim if (old self).counts().events_learned < @log.size() {
    @counts().events_learned > (old self).counts().events_learned
  }

  source = Source { log: @log, cases: @cases, marks: @marks, when: :now }
  @counts().catch_up(source, batch_size)
}

fn State.events_behind(self) -> Int {
  claim (result <= 0) == (@counts().events_learned >= @log.size())

  @log.size() - @counts().events_learned
}
