// What holds for a customer who comes back with his card's codes. The page calls none of this, and
// `stet prove` checks it.
import time { Date, days_between }
import ./card { Card }
import ./code { code_for, code_restores_cut, read_code }
import ./cut { Cut, Request }
import ./growth { needed_at_edge, weeks_for_cut, weeks_for_edge }
import ./hair_code { hair_code_for, hair_code_restores_record, read_hair_code }
import ./kit { Kit }
import ./length { length_of }
import ./look { Spot, length_at }
import ./order { Order }
import ./plan { Plan }
import ./regrowth { HairRecord, Scalp, record_of }

// No length is longer than the cut left at any spot that it stands for, plus the growth since. The
// top stands for the top inside its rim, the sides for all above the fade, and the edge for the
// rest. An area that isn't shortened has the card's remainder beyond what's drawn.
pub proof fn record_never_overstates(card: Card, day: Date, spot: Spot) {
  require not spot.is_shaved

  spec scalp = record_of(card).grown_to(day)
  spec growth = 30 * (max(0, days_between(card.date, day)) / 7)
  spec most = length_at(card.plan, spot, :after_cut(0)) + growth
  spec more_on_top = if card.plan.top.tool == :untouched { 5 * card.remainders.top } else { 0 }
  spec more_on_sides = if card.plan.sides.tool == :untouched {
    5 * card.remainders.sides
  } else {
    0
  }

  claim if spot == Spot { area: :top } { scalp.top_length() <= most + more_on_top }
  claim if spot.area == :sides and scalp.fade is some(last) { length_of(last.edge) <= most }
  claim if spot.area == :sides and spot.height >= (scalp.fade?.height.head else 0) {
    scalp.sides_length() <= most + more_on_sides
  }
}

// If he chose no length for his beard, his code doesn't touch the beard that he has next time,
// whatever the page held till then.
pub proof fn code_chooses_no_beard(order: Order, next_time: Order, kit: Kit) {
  require not order.has_chosen_beard
  claim read_code(code_for(order.plan(kit).request())) returns request
    and restored(next_time, request).plan(kit).beard.tool == :untouched

  code_restores_cut(order.plan(kit).request())
}

spec fn restored(order: Order, request: Request) -> Order {
  var changed = order
  changed.restore(request)
  changed
}

// Back with both codes once his wait is over, he needs no growth but perhaps his beard's. That's so
// whatever the page held till then, and whatever guards the barber has by then.
pub proof fn back_after_wait_is_long_enough(card: Card, day: Date, next_time: Order, kit: Kit) {
  require days_between(card.date, day) >= 7 * weeks_for_cut(card.plan)
  claim read_code(code_for(card.plan.request())) returns request
    and read_hair_code(hair_code_for(record_of(card))) returns record
    and has_hair_for_cut(with_scalp(restored(next_time, request), record.grown_to(day)).plan(kit))

  code_restores_cut(card.plan.request())
  hair_code_restores_record(record_of(card))
  wait_regrows_enough(card, day)
}

spec fn has_hair_for_cut(plan: Plan) -> Bool {
  plan.today.at(:top) >= plan.cut.lengths.at(:top)
    and plan.today.at(:sides) >= plan.cut.lengths.at(:sides)
    and weeks_for_edge(plan) == 0
}

spec fn with_scalp(order: Order, scalp: Scalp) -> Order {
  var changed = order
  changed.set_scalp(scalp)
  changed
}

pub proof fn wait_regrows_enough(card: Card, day: Date) {
  require days_between(card.date, day) >= 7 * weeks_for_cut(card.plan)
  claim is_enough(record_of(card).grown_to(day), card.plan.cut, 0)

  cut_leaves_enough(card)
  rounding_leaves_enough(record_of(card), card.plan.cut, weeks_for_cut(card.plan), day)
}

spec fn is_enough(scalp: Scalp, cut: Cut, growth: Int) -> Bool {
  length_of(scalp.top) + growth >= cut.lengths.at(:top)
    and length_of(scalp.sides) + growth >= cut.lengths.at(:sides)
    and if scalp.fade is some(last) { length_of(last.edge) + growth >= needed_at_edge(last, cut) }
}

// Today's cut never adds to his wait.
proof fn cut_leaves_enough(card: Card) {
  claim is_enough(record_of(card).left, card.plan.cut, 30 * weeks_for_cut(card.plan))
}

// Rounding down costs him nothing, since each length that he can ask for is on the scale.
proof fn rounding_leaves_enough(record: HairRecord, cut: Cut, weeks: Int, day: Date) {
  require is_enough(record.left, cut, 30 * weeks)
    and 0 <= 7 * weeks <= days_between(record.date, day)
  claim is_enough(record.grown_to(day), cut, 0)
}

// A visit that leaves his top alone costs it nothing, if it comes after a whole number of weeks.
pub proof fn rounding_never_adds_up(
  record: HairRecord,
  visit: Date,
  day: Date,
  order: Order,
  kit: Kit,
) {
  require days_between(record.date, visit) >= 0 and days_between(visit, day) >= 0
  require days_between(record.date, visit) % 7 == 0
  require card_on_return(record, visit, order, kit).plan.top.tool == :untouched

  spec later = record_of(card_on_return(record, visit, order, kit)).grown_to(day)
  claim later.top == record.grown_to(day).top

  // So that holds however many such visits he makes.
  claim later.top_length() == record.grown_to(day).top_length()
}

// Nor does a visit ever add length, whenever it comes and whatever is cut.
pub proof fn visit_adds_no_length(
  record: HairRecord,
  visit: Date,
  day: Date,
  order: Order,
  kit: Kit,
) {
  require days_between(record.date, visit) >= 0 and days_between(visit, day) >= 0

  spec later = record_of(card_on_return(record, visit, order, kit)).grown_to(day)
  spec growth = 30 * (days_between(record.date, day) / 7)
  claim later.top_length() <= record.left.top_length() + growth
  claim later.sides_length() <= record.left.sides_length() + growth
  claim later.shortest() <= record.left.shortest() + growth

  spec (back, card) = (record.grown_to(visit), card_on_return(record, visit, order, kit))
  spec (first, rest) = (days_between(record.date, visit) / 7, days_between(visit, day) / 7)
  spec left = record_of(card).left
  prove 30 * first + 30 * rest <= growth
  prove back.sides_length() <= record.left.sides_length() + 30 * first
  prove back.shortest() <= record.left.shortest() + 30 * first
  prove left.sides_length() <= back.sides_length()
  prove left.shortest() <= back.shortest()
  prove later.sides_length() <= left.sides_length() + 30 * rest
  prove later.shortest() <= left.shortest() + 30 * rest
}

// The card that he makes on the day that he's back with a hair code, if he moves no slider in
// Today.
spec fn card_on_return(record: HairRecord, visit: Date, order: Order, kit: Kit) -> Card {
  with_scalp(order, record.grown_to(visit)).card(kit, visit)
}
