// Why the counts and the marks are always those that the log gives.
part of state

// This is only for claims. It borrows the whole State, so code that edits a History can't use it.
spec fn State.source(self, when: When) -> Source {
  Source { log: @log, cases: @cases, marks: @marks, when }
}

// What's public is what the logged requests say, each taken whole. The counts are those that the
// log and the saved outcomes give with just those details public throughout, whatever was public
// before and wherever a recount's batches ended. A State can't have a claim, so each method that
// edits one claims to keep this true.
spec fn State.is_in_step(self) -> Bool {
  @marks.are(public_after(@log, @log.size()))
    and @counts().is_built_from(@source(:now))
    and if @marks.has_plan() {
      @spare().is_built_from(@source(:as_planned)) and @spare().events_learned <= @log.size()
    }
}

// It's true of a new store, and of one from before there were marks whose History has been dropped.
pub proof fn empty_history_is_in_step(log: EventLog) {
  require every at: Position { log.row(at) is not some(:marked(_, _, _)) }
  claim State { log }.is_in_step()

  measures.nothing_is_public(log, log.size())
}

// It stays true through an upgrade that drops both Histories, whichever was in use.
pub proof fn dropped_counts_are_in_step(was: State) {
  claim if was.marks.are(public_after(was.log, was.log.size())) {
    State { ..was, history: History(), second_history: History() }.is_in_step()
  }
}

// Everything that a caller could notice is the same.
spec fn State.looks_like(self, was: State) -> Bool {
  identical(@log, was.log)
    and identical(@cases, was.cases)
    and identical(@counts(), was.counts())
    and @marks.agree(:now, was.marks, :now)
}

proof fn counts_still_stand(now: State, was: State) {
  require now.looks_like(was)
  claim if was.is_in_step() { now.counts().is_built_from(now.source(:now)) }

  history.is_still_built(was.counts(), was.source(:now), now.source(:now))
}

// The counts have taken nothing from the cases' labels, or from the last event's decision.
proof fn cases_leave_it_in_step(now: State, was: State) {
  require identical(now, State { ..was, cases: now.cases }),
    was.counts().events_learned == was.log.size()
  require history.have_same_decisions(now.cases, was.cases, end: was.log.size() - 1)
  claim if was.is_in_step() { now.is_in_step() }

  history.is_still_built(was.counts(), was.source(:now), now.source(:now))
  if was.spare().events_learned <= was.log.size() {
    history.is_still_built(was.spare(), was.source(:as_planned), now.source(:as_planned))
  }
}
