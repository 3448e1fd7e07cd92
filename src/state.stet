// The stored data, the changes that can be made to it, and the rules that every change follows.
import server/saved_state { Tx }
import server/store
import ./events { Arrival, Event, Order, Position }

pub data LogIndexes { order_id: store.Index<Text> }

pub LogIndexes is store.Indexes<Position, Event> {
  fn add_keys(edit self, _position: Position, event: Event) {
    :ordered(arrival) = event
    @order_id.add_unique(arrival.order.id)
  }
}

pub type State {
  pub readonly log: store.Table<Position, Event, store.InMemory, LogIndexes> = store.Table(),
}

pub State is store.Tables { may edit }

pub const database = saved_state.Database<State>.new()

pub fn State.find_order(self, id: Str) -> (Position, Arrival)? {
  (position, event) = try @log.find(it => it.order_id, id)
  :ordered(arrival) = event
  (position, arrival)
}

pub type Submitted = first(Position) | repeat(Position) | id_taken

pub fn State.submit(edit self, order: Order, now: Moment) -> Submitted {
  // Submitting an order again changes nothing, so it can't raise a count.
  claim (result is :first(_)) == ((old self).find_order(order.id) is none)
  claim if result is not :first(_) { identical(self, old self) }

  if @find_order(order.id) is some((position, earlier)) {
    return if earlier.order == order { :repeat(position) } else { :id_taken }
  }

  position = @log.size()
  @log.insert(position, :ordered(Arrival { order, at: now }))
  :first(position)
}

pub State is saved_state.Stored {
  // This runs after every change. If a rule is broken, nothing is saved.
  fn rules(before: State, after: State, edit tx: Tx) {
    // A new table won't compile until it's listed here.
    State { log } = after

    only_grows = log.all_changes(before.log, (position, was, _) => {
      was is none and position >= before.log.size()
    })

    kept_log = tx.keeps_rule("the past is never rewritten", only_grows)
    proved require kept_log
  }
}
