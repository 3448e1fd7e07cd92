// The steps of a request to mark. It counts the log into the spare History, which then takes over.
part of state

// Orders wait for a batch, so even when they come fast it's kept to a fraction of a second.
const max_batch_size = 1_000

// Gets the spare History ready for `State.mark`. Each batch is a change of its own, so orders and
// labels are taken between them. Nothing else may use the spare meanwhile.
pub fn prepare(marking: Marking) {
  discard_leftovers()
  database.change(rules.no_caller(), (state, _) => state.plan(marking))

  var logged = database.state().log.size()
  loop {
    arrived = database.state().log.size() - logged
    logged += arrived
    if database.change(rules.no_caller(), (state, _) => state.prepare_batch(arrived)) { return }
  }
}

// The first step of a request to mark.
pub fn State.plan(edit self, marking: Marking) {
  require not @has_leftovers()
  claim @looks_like(old self) and if (old self).is_in_step() { @is_in_step() }

  @marks.make_plan(marking)
  proof counts_still_stand(self, old self)
  proof history.empty_is_built(@spare(), @source(:as_planned))
}

// The second step, which is repeated until it returns true, while orders and labels keep coming.
// `arrived` is how many came since the last time. It does extra for those, so that it gains on
// them.
pub fn State.prepare_batch(edit self, arrived: Size) -> Bool {
  claim @looks_like(old self) and if (old self).is_in_step() { @is_in_step() }

  if not @marks.has_plan() { return true }
  size = min(batch_size + 2 * arrived, max_batch_size)
  source = Source { log: @log, cases: @cases, marks: @marks, when: :as_planned }
  @spare().catch_up(source, size)
  @spare().events_learned == @log.size()
}

// The last step, in which the request takes effect. Returns how many details it changed.
pub fn State.mark(edit self, marking: Marking, analyst: Str, now: Moment) -> Int {
  claim if (old self).is_in_step() { @is_in_step() }

  // Each detail that's named ends up as it was asked to, and no other changes.
  claim every it: Detail {
    @marks.has(it, :now)
      == if named_in(marking).has(it) { marking.is_public } else { (old @marks).has(it, :now) }
  }

  // No decision changes. If a mark does, the request is logged for trials, and is fully counted.
  claim identical(@cases, old @cases)
  claim if result == 0 {
    identical(self, old self)
  } else {
    @log.size() == old @log.size() + 1
      and @log.row(old @log.size()) == :marked(marking, analyst, now)
      and @counts().events_learned == @log.size()
  }

  changed = @marks.apply(marking, @log.size(), analyst, now)
  if changed == 0 { return 0 }

  // The spare lacks only this event, and any that came since the last batch.
  @log.insert(@log.size(), :marked(marking, analyst, now))
  @uses_second = not @uses_second
  proof measures.later_marks_are_ignored(old @log, @log, old @log.size())
  proof history.is_still_built(@counts(), (old self).source(:as_planned), @source(:now))
  source = Source { log: @log, cases: @cases, marks: @marks, when: :now }
  edit counts = @counts()
  while counts.events_learned != @log.size() {
    invariant if (old self).is_in_step() { counts.is_built_from(source) }

    counts.learn_next(source)
  }

  changed
}

pub fn discard_leftovers() {
  while database.state().has_leftovers() {
    database.change(rules.no_caller(), (state, _) => state.discard_batch())
  }
}

// Whether an earlier request to mark has left a plan, or counts that are no longer needed.
pub fn State.has_leftovers(self) -> Bool { @marks.has_plan() or not @spare().is_empty() }

pub fn State.discard_batch(edit self) {
  claim @looks_like(old self) and if (old self).is_in_step() { @is_in_step() }

  @marks.drop_plan()
  @spare().discard_some(batch_size)
  proof counts_still_stand(self, old self)
}
