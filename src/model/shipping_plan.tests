// Models the shipping plan a day and a pack at a time. It calls nothing of the program's.

import ./history { History, Line, today, total }
import ./releases { last_day }

pub type PackSize = Int where 1 <= it <= 6
pub type TruckSize = Int where 1 <= it <= 8

// With no pickup days, every day is one. Monday is 0.
pub data Terms {
  pack: PackSize = 1,
  pickup_days: List<WeekdayNumber> = [],
  max_packs: TruckSize? = none,
}

pub type WeekdayNumber = Int where 0 <= it < 7

// Each list has a value for every day.
pub data Situation {
  history: History,
  terms: Terms,
  required: List<Int?>,
  arrivals: List<Int>,  // What Expected counts on: both the trucks in transit and the promises.
  supplier_resets: Map<Int, Int?>,  // The amounts, by day.
}

pub data Order {
  ship_on: Int,
  freight: Text,
  pieces: Int = 0,
  supplier_total: Int = 0,
  needed: Int,
  really_needed: Int? = none,
  not_promised: Int = 0,
}

fn Situation.trucks_by(self, day: Int) -> Int {
  total(@history.books().moving().filter(truck => truck.due <= day))
}

fn Situation.first_short_day(self, arrived: Int, orders: [Order]) -> Int? {
  moving = @history.books().moving()
  for day in today..=last_day {
    trucks = total(moving.filter(truck => truck.due <= day))
    ordered = orders.sum(order => if order.needed <= day { order.pieces } else { 0 })
    if (@required[day] else 0) > arrived + trucks + ordered { return day }
  }

  none
}

fn Terms.has_pickup(self, history: History, day: Int) -> Bool {
  history.works_on(day) and (@pickup_days.is_empty() or @pickup_days.any(each => each == day % 7))
}

fn Situation.last_pickup(self, is_soon_enough: fn(Int) -> Bool) -> (Int, Text) {
  for day in reverse today..last_day + 1 {
    if @terms.has_pickup(@history, day) and is_soon_enough(day) { return (day, "normal") }
  }

  (today, "express")
}

// Keeps the supplier's book from its first day, up to the last of these orders.
fn Situation.supplier_total(self, orders: [Order]) -> Int {
  sent = @history.books().sent
  var running = 0
  for day in 0..=orders[orders.size - 1].ship_on {
    if @supplier_resets.get(day - 1) is some(amount) { running -= (amount else running) }
    running += total(sent.filter(line => line.day == day))
    running += orders.sum(order => if order.ship_on == day { order.pieces } else { 0 })
  }

  running
}

// How many more packs fit on a day's pickup, after those of the shipments that have left on it.
pub fn Terms.room(self, sent: [Line], day: Int) -> Int? {
  var room = Int(try @max_packs)
  for line in sent {
    if line.number is none or line.day != day { continue }
    var unpacked = line.pieces
    while unpacked > 0 and room > 0 {
      unpacked -= @pack
      room -= 1
    }
  }

  room
}

// How many pieces the pickups from today on can bring by `due`. With none, it's any number.
pub fn Terms.can_bring(self, history: History, due: Int) -> Int? {
  sent = history.books().sent
  var pieces = 0
  for day in today..=due {
    if @has_pickup(history, day) and history.next_working_day(day + history.transit_days) <= due {
      pieces += @pack * try @room(sent, day)
    }
  }

  pieces
}

// Each of `packs` is one pack, and they're in the order that they're needed. While any pickup is
// too full, the first of its packs moves to the pickup before.
fn Situation.move_excess(self, edit packs: List<Order>) {
  sent = @history.books().sent
  for day in reverse today..last_day + 1 {
    most = @terms.room(sent, day) else return
    loaded = List
      .filled_by(packs.size, at => at)
      .filter(at => packs[at].ship_on == day and packs[at].freight == "normal")
    (ship_on, freight) = @last_pickup(earlier => earlier < day)
    for at in loaded.first_items(max(loaded.size - most, 0)) {
      packs[at] = Order { ..packs[at], ship_on, freight }
    }
  }
}

pub fn Situation.orders(self) -> List<Order> {
  if @required[last_day] is none { return [] }

  (lower, higher) = @history.books().counts()
  var packs = List<Order>()
  while @first_short_day(lower, packs) is some(needed) {
    (ship_on, freight) =
      @last_pickup(day => @history.next_working_day(day + @history.transit_days) <= needed)
    packs.push(Order { ship_on, freight, pieces: @terms.pack, needed })
  }

  @move_excess(edit packs)
  var orders = List<Order>()
  for pack in packs {
    if orders.find_where(order => order.ship_on == pack.ship_on and order.freight == pack.freight)
        is some(at) {
      orders[at].pieces += pack.pieces
    } else {
      orders.push(pack)
    }
  }

  orders.sort_by(order => (order.freight != "express", order.ship_on))
  List.filled_by(orders.size, at => {
    order = orders[at]
    promised = @arrivals[..order.needed + 1].sum() - @trucks_by(order.needed)
    Order {
      ..order,
      supplier_total: @supplier_total(orders[..at + 1]),
      really_needed: @first_short_day(higher, orders[..at]),
      not_promised: (orders[..at + 1].sum(each => each.pieces) - promised).clamp(0, order.pieces),
    }
  })
}
