// What the pots fetch at dawn, and how the night is marked.
import ./finish { Order }
import ./firing { Firing, Record }

pub const ordered_price = 10
pub const other_price = 4

pub type Stars = Int where 0 <= it <= 3

pub fn price(record: Record, order: Order) -> Int {
  claim 0 <= result <= ordered_price
  claim (result == 0) == record.finish().is_spoiled()
  claim (result == ordered_price) == (record.finish() == order and not record.is_chipped)
  claim result == worth(record, order)

  finish = record.finish()
  if finish.is_spoiled() { return 0 }
  whole = if finish == order { ordered_price } else { other_price }
  if record.is_chipped { whole / 2 } else { whole }
}

// The prices as How to play gives them. They're written out on purpose, as a check on `price`.
spec fn worth(record: Record, order: Order) -> Int {
  if record.heat < 40 or record.heat >= 100 { return 0 }
  match (record.finish() == order, record.is_chipped) {
    (true, false) => 10
    (true, true) => 5
    (false, false) => 4
    (false, true) => 2
  }
}

pub fn takings(firing: Firing) -> Int {
  claim result == range_list(0, firing.load.pots.size)
    .sum(i => worth(firing.records[i], firing.load.pots[i].order))
  claim 0 <= result <= full_takings(firing)
  claim (result == full_takings(firing)) == is_perfect(firing, firing.load.pots.size)

  var total = 0
  for i, pot in firing.load.pots {
    invariant 0 <= total <= i * ordered_price

    // No pot fetches more than the full price, so a later one never makes up for a shortfall.
    invariant (total == i * ordered_price) == is_perfect(firing, i)

    total += price(firing.records[i], pot.order)
  }

  total
}

// Whether the first `count` pots all have the finish that was ordered, and no chip.
spec fn is_perfect(firing: Firing, count: Int) -> Bool {
  every i in 0..count {
    firing.records[i].finish() == firing.load.pots[i].order and not firing.records[i].is_chipped
  }
}

pub fn orders_filled(firing: Firing) -> Int {
  count_pots(firing, (record, order) => record.finish() == order)
}

// How many pots more heat or ash might raise the price of.
pub fn pots_to_improve(firing: Firing) -> Int {
  // The page says to stop when this is 0, so that has to be just when there's nothing to gain.
  claim (result == 0)
    == every i, pot in firing.load.pots { is_at_its_best(firing.records[i], pot.order) }

  count_pots(firing, can_improve)
}

// A raw pot is worth firing even once its order is lost.
fn can_improve(record: Record, order: Order) -> Bool {
  claim result == not is_at_its_best(record, order)

  // If anything raises its price, then the least heat and ash that the order calls for will.
  spec better = Record {
    ..record,
    heat: max(record.heat, order.heat.least),
    ash: max(record.ash, order.ash.least),
  }

  prove if is_at_its_best(record, order) { worth(better, order) <= worth(record, order) }

  record.finish() == :raw or progress(record, order) is :wants_heat | :wants_ash | :wants_both
}

// Whether no more heat or ash could raise this pot's price.
spec fn is_at_its_best(now: Record, order: Order) -> Bool {
  every later: Record {
    if later.heat >= now.heat and later.ash >= now.ash and later.is_chipped == now.is_chipped {
      worth(later, order) <= worth(now, order)
    }
  }
}

fn count_pots(firing: Firing, counts: fn(Record, Order) -> Bool) -> Int {
  var count = 0
  for i, pot in firing.load.pots {
    if counts(firing.records[i], pot.order) { count += 1 }
  }

  count
}

pub fn full_takings(firing: Firing) -> Int { firing.load.pots.size * ordered_price }

// A night earns a star for 40% of what it might have made, two for 70%, and three for all of it.
pub fn stars(firing: Firing) -> Stars {
  claim (result == 3) == is_perfect(firing, firing.load.pots.size)
  claim (result >= 2) == (takings(firing) >= 7 * firing.load.pots.size)
  claim (result >= 1) == (takings(firing) >= 4 * firing.load.pots.size)

  (made, possible) = (takings(firing), full_takings(firing))
  if made == possible { return 3 }
  if made * 100 >= possible * 70 { return 2 }
  if made * 100 >= possible * 40 { 1 } else { 0 }
}

// How a pot is getting on with its order, in the middle of a firing.
pub type Progress = wants_both | wants_heat | wants_ash | ready | too_hot | too_ashy | overheated

// Heat and ash only ever build up, so these orders can no longer be filled.
pub fn Progress.is_lost(self) -> Bool { self is :too_hot | :too_ashy | :overheated }

pub fn progress(record: Record, order: Order) -> Progress {
  claim (result == :ready) == (record.finish() == order)
  claim (result == :overheated) == record.is_overheated()

  if record.is_overheated() { return :overheated }
  if order.heat.is_passed_by(record.heat) { return :too_hot }
  if order.ash.is_passed_by(record.ash) { return :too_ashy }
  match (order.heat.has(record.heat), order.ash.has(record.ash)) {
    (true, true) => :ready
    (true, false) => :wants_ash
    (false, true) => :wants_heat
    (false, false) => :wants_both
  }
}

// The page never calls an order lost while more heat or ash could still fill it.
pub proof fn lost_orders_stay_lost(now: Record, later: Record, order: Order) {
  require later.heat >= now.heat and later.ash >= now.ash
  claim if progress(now, order).is_lost() { later.finish() != order }
}
