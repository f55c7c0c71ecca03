// Finds the days that a run has taken out of each hold, and why, and keeps them in new requests.
import time { Date }
import ./coverage { days_by_hold }
import ./days { Days }
import ./holds { HoldName, StoreName }
import ./inventory { Store }
import ./register { Register }
import ./requests { Cause }

// Each entry becomes one request.
type Losses { days: Map<(HoldName, Cause), Map<StoreName, Days>> = Map() }

fn Losses.add(edit self, hold: HoldName, cause: Cause, store: Str, days: Days) {
  if not days.is_empty() { @days.get_or_insert((hold, cause), Map())[store] = days }
}

// `store` is as the run leaves it, and `covered` is what each hold then covers there.
fn Losses.add_store(
  edit self,
  before: Register,
  after: Register,
  store: Store,
  covered: Map<HoldName, Days>,
) {
  was = before.inventory.stores.get(store.name) else return
  with_no_holds_file = days_by_hold(before.holds, after.staff, store)
  for hold, days in days_by_hold(before.holds, before.staff, was) {
    lost = days.without(covered.get(hold) else Days.empty())
    if after.holds.is_open(hold) {
      by_moves = lost.without(with_no_holds_file.get(hold) else Days.empty())
      @add(hold, :moves, store.name, by_moves)
      @add(hold, :lifted, store.name, lost.without(by_moves))
    } else {
      @add(hold, :closed, store.name, lost)
    }
  }
}

// `register` has taken in all of a run's files, and `before` is how that run found it.
pub fn update_requests(edit register: Register, before: Register, today: Date) {
  if not register.requests.are_required { return }

  var losses = Losses {}
  for name, store in register.inventory.stores {
    covered = days_by_hold(register.holds, register.staff, store)
    losses.add_store(before, register, store, covered)
    register.requests.drop_covered(name, covered)
  }

  for (hold, cause) in losses.days.keys().sorted_by(((hold, cause)) => (hold[..], Int(cause))) {
    register.requests.open(hold, cause, today, losses.days[(hold, cause)])
  }
}
