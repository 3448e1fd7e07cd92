// The names that State's fields are saved under, and those that earlier releases used.
part of state

// The two Histories are worked out from the log and the cases. When the way of doing that changes,
// give each a new saved name, and list its old fields in `removed`. They then start out empty, and
// `catch_up` fills one.
pub State is store.Tables {
  may edit
  history as "history_4"
  second_history as "second_history_4"
  removed = [
    "history.entries", "history.subjects", "history.sightings", "history.last_subject",
    "history.annexed_by", "history.max_orders_moved", "history.elapsed_ms", "history.last_arrival",
    "history_2.entries", "history_2.subjects", "history_2.sightings", "history_2.last_subject",
    "history_2.events_learned", "history_2.annexed_by", "history_2.max_orders_moved",
    "history_2.total_orders_moved", "history_2.elapsed_ms", "history_2.last_arrival",
    "history_3.entries", "history_3.subjects", "history_3.sightings", "history_3.last_subject",
    "history_3.events_learned", "history_3.annexed_by", "history_3.max_orders_moved",
    "history_3.total_orders_moved", "history_3.elapsed_ms", "history_3.last_arrival",
    "second_history.entries", "second_history.subjects", "second_history.sightings",
    "second_history.last_subject", "second_history.events_learned", "second_history.annexed_by",
    "second_history.max_orders_moved", "second_history.total_orders_moved",
    "second_history.elapsed_ms", "second_history.last_arrival",
  ]
}
