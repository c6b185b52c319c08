// What holds for a customer who comes back with his card's codes. The page calls none of this, and
// `stet prove` checks it.
import time { Date, days_between }
import ./card { Card }
import ./cut { Cut, Request }
import ./cut_code { code_for, code_restores_cut, read_code }
import ./estimate { HairRecord, Scalp }
import ./growth { needed_at_edge, weeks_for_cut, weeks_for_edge }
import ./hair_code { hair_code_for, hair_code_restores_record, read_hair_code }
import ./kit { Kit }
import ./length { length_of, notch_within }
import ./look { Spot, length_at }
import ./order { Order }
import ./plan { Plan }

// No length is longer than the cut left at any spot that it stands for, plus the growth since. The
// top stands for the top inside its rim, the sides for all above the fade, and the edge for the
// rest. An area that isn't shortened also has whatever its estimate had beyond what's drawn.
pub proof fn record_never_overstates(today: Scalp, card: Card, day: Date, spot: Spot) {
  require card.is_for(today) and not spot.is_shaved

  spec (plan, scalp) = (card.plan, card.hair_record().grown_to(day))
  spec growth = 30 * (max(0, days_between(card.date, day)) / 7)
  spec most = length_at(plan, spot, :after_cut(0)) + growth
  spec more_on_top = if plan.top.tool == :untouched { today.top - plan.today.at(:top) } else { 0 }
  spec more_on_sides = if plan.sides.tool == :untouched {
    today.sides - plan.today.at(:sides)
  } else {
    0
  }

  claim if spot == Spot { area: :top } { scalp.top <= most + more_on_top }
  claim if spot.area == :sides and scalp.fade is some(last) { length_of(last.edge) <= most }
  claim if spot.area == :sides and spot.height >= (scalp.fade?.height.head else 0) {
    scalp.sides <= most + more_on_sides
  }
}

// If he chose no length for his beard, his code doesn't touch the beard that he has next time,
// whatever the page held till then.
pub proof fn code_chooses_no_beard(order: Order, next_time: Order, kit: Kit) {
  require not order.has_chosen_beard
  claim read_code(code_for(order.plan(kit).request())) returns request
    and restored(next_time, request).plan(kit).beard.tool == :untouched

  code_restores_cut(order.plan(kit).request())
}

spec fn restored(order: Order, request: Request) -> Order {
  var changed = order
  changed.restore(request)
  changed
}

// Back with both codes once his wait is over, he needs no growth but perhaps his beard's. That's so
// whatever the page held till then, and whatever guards the barber has by then.
pub proof fn back_after_wait_is_long_enough(
  today: Scalp,
  card: Card,
  day: Date,
  next_time: Order,
  kit: Kit,
) {
  require card.is_for(today) and days_between(card.date, day) >= 7 * weeks_for_cut(card.plan)
  claim read_code(code_for(card.plan.request())) returns request
    and read_hair_code(hair_code_for(card.hair_record())) returns record
    and has_hair_for_cut(with_scalp(restored(next_time, request), record.grown_to(day)).plan(kit))

  code_restores_cut(card.plan.request())
  hair_code_restores_record(card.hair_record())
  wait_regrows_enough(today, card, day)
  spec back = restored(next_time, read_code(code_for(card.plan.request())))
  prove back.cut.lengths.top == card.plan.cut.lengths.top
  enough_needs_no_growth(back, card.hair_record().grown_to(day), kit)
}

proof fn enough_needs_no_growth(order: Order, scalp: Scalp, kit: Kit) {
  require is_enough(scalp, order.cut, 0)
  claim has_hair_for_cut(with_scalp(order, scalp).plan(kit))
}

spec fn has_hair_for_cut(plan: Plan) -> Bool {
  plan.today.at(:top) >= plan.cut.lengths.at(:top)
    and plan.today.at(:sides) >= plan.cut.lengths.at(:sides)
    and weeks_for_edge(plan) == 0
}

spec fn with_scalp(order: Order, scalp: Scalp) -> Order {
  var changed = order
  changed.set_scalp(scalp)
  changed
}

pub proof fn wait_regrows_enough(today: Scalp, card: Card, day: Date) {
  require card.is_for(today) and days_between(card.date, day) >= 7 * weeks_for_cut(card.plan)
  claim is_enough(card.hair_record().grown_to(day), card.plan.cut, 0)

  cut_leaves_enough(today, card.plan)
  rounding_leaves_enough(card.hair_record(), card.plan.cut, weeks_for_cut(card.plan), day)
}

spec fn is_enough(scalp: Scalp, cut: Cut, growth: Int) -> Bool {
  length_of(notch_within(scalp.top)) + growth >= cut.lengths.at(:top)
    and length_of(notch_within(scalp.sides)) + growth >= cut.lengths.at(:sides)
    and if scalp.fade is some(last) { length_of(last.edge) + growth >= needed_at_edge(last, cut) }
}

// Today's cut never adds to his wait.
proof fn cut_leaves_enough(today: Scalp, plan: Plan) {
  require today.is_today_in(plan)
  claim is_enough(today.left_by(plan), plan.cut, 30 * weeks_for_cut(plan))
}

// Rounding down costs him nothing, since each length that he can ask for is on the scale.
proof fn rounding_leaves_enough(record: HairRecord, cut: Cut, weeks: Int, day: Date) {
  require is_enough(record.left, cut, 30 * weeks)
    and 0 <= 7 * weeks <= days_between(record.date, day)
  claim is_enough(record.grown_to(day), cut, 0)
}

// A visit that leaves his top alone costs it nothing, if it comes after a whole number of weeks.
// This is the estimate and not just its notch, so it holds however many such visits he makes.
pub proof fn rounding_never_adds_up(
  record: HairRecord,
  visit: Date,
  day: Date,
  order: Order,
  kit: Kit,
) {
  require days_between(record.date, visit) >= 0 and days_between(visit, day) >= 0
  require days_between(record.date, visit) % 7 == 0
  require card_on_return(record, visit, order, kit).plan.top.tool == :untouched

  spec later = card_on_return(record, visit, order, kit).hair_record().grown_to(day)
  claim later.top == record.grown_to(day).top
}

// Nor does a visit ever add length, whenever it comes and whatever is cut.
pub proof fn visit_adds_no_length(
  record: HairRecord,
  visit: Date,
  day: Date,
  order: Order,
  kit: Kit,
) {
  require days_between(record.date, visit) >= 0 and days_between(visit, day) >= 0

  spec later = card_on_return(record, visit, order, kit).hair_record().grown_to(day)
  spec growth = 30 * (days_between(record.date, day) / 7)
  claim later.top <= record.left.top + growth
  claim later.sides <= record.left.sides + growth
  claim later.shortest() <= record.left.shortest() + growth

  spec (back, card) = (record.grown_to(visit), card_on_return(record, visit, order, kit))
  spec (first, rest) = (days_between(record.date, visit) / 7, days_between(visit, day) / 7)
  prove 30 * first + 30 * rest <= growth
  prove back.shortest() <= record.left.shortest() + 30 * first
  cut_adds_no_length(back, card.plan)
}

proof fn cut_adds_no_length(today: Scalp, plan: Plan) {
  require today.is_today_in(plan)
  claim today.left_by(plan).sides <= today.sides
  claim today.left_by(plan).shortest() <= today.shortest()
}

// The card that he makes on the day that he's back with a hair code, if he moves no slider in
// Today.
spec fn card_on_return(record: HairRecord, visit: Date, order: Order, kit: Kit) -> Card {
  with_scalp(order, record.grown_to(visit)).card(kit, visit)
}
