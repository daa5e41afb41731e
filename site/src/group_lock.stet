// Lets one window at a time change the group, and only once it can see the change before.
//
// The storage that the group is in has no lock, and a save reaches other windows a little late. So
// the lock is a transaction in IndexedDB, which has neither fault. Changes are counted in both
// places, and a window whose storage has the database's count has the last change's save too.
import browser

// This names the database and the count. Every window has to agree on it, however old its page.
const name = "group.turns"

// This is a few seconds' worth. A count that's later than that was erased, and will never come.
const most_checks = 20_000

// A browser that refuses the database can't keep its windows apart.
pub var has_failed = false

// Changes are made in the order that they were asked for.
pub fn while_held<T: Owned>(change: fn() -> T) -> T {
  store = await acquire() catch _ { none }
  outcome = change()
  _ = Storage.set(:unsent, name, "{changes_seen() + 1}")
  @has_failed = store is none
  if store is some(counts) {
    _ = counts.put(changes_seen(), name) catch _ { @has_failed = true }
  }

  outcome
}

fn changes_seen() -> Int { Storage.get(:unsent, name)?.to_int() else 0 }

// The lock is held until the caller next waits.
fn acquire() -> IDBObjectStore? {
  opening = window.indexed_db.open(name)
  set_up_if_new(opening)
  database = try (await opening.finished())?.as<IDBDatabase>()
  on_exit(() => database.close())
  transaction = database.transaction(name, :readwrite) catch _ { return none }
  store = transaction.object_store(name)

  // Asking again keeps the transaction open, where a sleep would end it.
  for _ in 0..most_checks {
    changes_made = (await store.get(name).finished())?.as_number() else 0.0
    if F64(changes_seen()) >= changes_made { break }
  }

  store
}

// As an action of its own, this can't be stopped with its caller, and leave the database half made.
action set_up_if_new(opening: IDBOpenDBRequest) {
  overlap if running

  opening.on_upgradeneeded(_ => {
    _ = opening.result?.as<IDBDatabase>()?.create_object_store(name)
  })

  _ = await opening.finished() catch _ {}
}
