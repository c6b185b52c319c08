// Helpers that the tests of the rules share.
import time { Date }
import ./card { Card }
import ./cut { BeardShape, Cut, Request }
import ./estimate { HairRecord, Halves, Scalp, estimate_of }
import ./last_fade { LastFade, showing }
import ./length { Lengths, Notch, length_of, notch_at }
import ./order { Order }
import ./plan { Plan }

pub fn millimetres(top: F64, sides: F64, beard: F64) -> Lengths {
  Lengths { top: notch_at(top), sides: notch_at(sides), beard: notch_at(beard) }
}

// Asks for all of a cut, with its beard's length.
pub fn chosen(cut: Cut) -> Request { Request { cut, has_chosen_beard: true } }

pub fn day(text: Str) -> Date { Date.parse(text) else panic("a test's date is a real one") }

// A card to read dates from, none of which depends on the hair that's left.
pub fn card_for(plan: Plan, date: Str) -> Card {
  Card { plan, date: day(date), left: Scalp { top: 0, sides: 0, fade: none } }
}

// A generated Estimate is seldom long. So a test draws a HairRecord or an Order as one of these,
// which spread their lengths over the whole scale.
pub data DrawnRecord { date: Date, left: DrawnScalp }
pub data DrawnOrder { hair: DrawnScalp, beard: Notch, shape_today: BeardShape, request: Request }

data DrawnScalp { top: Notch, sides: Notch, halves: (Halves, Halves), fade: LastFade? }
  where (fade?.edge else 0) <= sides

fn DrawnScalp.scalp(self) -> Scalp {
  Scalp {
    top: estimate_of(@top, @halves.0) else length_of(@top),
    sides: estimate_of(@sides, @halves.1) else length_of(@sides),
    fade: showing(@fade, @sides),
  }
}

pub fn DrawnRecord.record(self) -> HairRecord { HairRecord { date: @date, left: @left.scalp() } }

pub fn DrawnOrder.order(self) -> Order {
  var order = Order(Lengths { top: 0, sides: 0, beard: @beard }, @request.cut)
  order.restore(@request)
  order.set_shape_today(@shape_today)
  order.set_scalp(@hair.scalp())

  // Unlike a Scalp's, an Order's edge may be as long as the sides.
  if @hair.fade is some(last) {
    order.set_last_fade(last.height)
    order.set_edge(last.edge)
  }

  order
}
