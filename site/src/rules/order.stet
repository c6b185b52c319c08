// The hair that the customer has, and the cut that he's asking for.
import json { Json }
import time { Date, days_between }
import ./card { Card }
import ./code { code_for, code_restores_cut, read_code }
import ./cut { BeardShape, Cut, Fade, Request, Service, with_beard }
import ./growth { wants_larger_shape, weeks_for_area, weeks_for_cut, weeks_for_edge }
import ./hair_code { hair_code_for, hair_code_restores_record, read_hair_code }
import ./kit { Kit }
import ./last_fade { LastFade, showing }
import ./length { Area, Lengths, Notch, Remainders }
import ./plan { Plan }
import ./regrowth { HairRecord, Scalp, record_of, wait_regrows_enough }

// Only this file can change an Order, so the claims hold whatever the page does.
pub type Order {
  pub readonly today: Lengths,
  pub readonly last_fade: LastFade? = none,
  // The shape that his beard has today. It's kept while he has no beard.
  pub readonly shape_today: BeardShape = :full,
  // What rounding took off a hair code's top and sides, each until he moves its slider in Today.
  remainders: Remainders = Remainders {},
  pub readonly cut: Cut,
  has_chosen_beard: Bool,
}
  // Until he chooses a length, the beard's follows today's.
  claim @has_chosen_beard or @cut.lengths.beard == @today.beard
  claim if @last_fade is some(last) { last.edge <= @today.sides }
  claim @remainders.suit(@today.top, @today.sides)

pub Order is Json

// Starts from `cut`, with today's beard in place of its own.
pub fn Order.new(today: Lengths, cut: Cut) -> Order {
  claim result.today == today and is_same_but_for_beard_length(result.cut, cut)
  claim not result.has_chosen_beard and result.last_fade is none and result.shape_today == :full
  claim result.remainders == Remainders {}

  Order { today, cut: with_beard(cut, today.beard), has_chosen_beard: false }
}

pub fn Order.set_today(edit self, area: Area, notch: Notch) {
  claim is_set(old @today, @today, area, notch)
  claim @has_chosen_beard == old @has_chosen_beard and @shape_today == old @shape_today
  claim is_same_but_for_beard_length(@cut, old @cut)
  claim if @has_chosen_beard { @cut == old @cut }

  // The length that he sets takes the place of that area's estimate, and of no other.
  claim @remainders.top == if area == :top { 0 } else { old @remainders.top }
  claim @remainders.sides == if area == :sides { 0 } else { old @remainders.sides }

  // The sides push the edge down, and never pull it up.
  claim @last_fade?.height == (old @last_fade)?.height
  claim if old @last_fade is some(last) { @last_fade?.edge == min(last.edge, @today.sides) }

  @today.set(area, notch)
  if area == :top { @remainders.top = 0 }
  if area == :sides { @remainders.sides = 0 }
  if not @has_chosen_beard { @cut.lengths.beard = @today.beard }
  if edit @last_fade is some(last) { last.edge = min(last.edge, @today.sides) }
}

// The edge starts at 0, and is kept from one height to another.
pub fn Order.set_last_fade(edit self, height: Fade) {
  claim self == Order { ..old self, last_fade: @last_fade }
  claim (@last_fade?.height else :off) == height
  claim if @last_fade is some(last) { last.edge == ((old @last_fade)?.edge else 0) }

  @last_fade = if height == :off {
    none
  } else {
    LastFade { height, edge: @last_fade?.edge else 0 }
  }
}

pub fn Order.set_edge(edit self, notch: Notch) {
  claim self == Order { ..old self, last_fade: @last_fade }
  claim @last_fade?.height == (old @last_fade)?.height
  claim if @last_fade is some(last) { last.edge == min(notch, @today.sides) }

  if edit @last_fade is some(last) { last.edge = min(notch, @today.sides) }
}

pub fn Order.set_shape_today(edit self, shape: BeardShape) {
  claim self == Order { ..old self, shape_today: shape }

  @shape_today = shape
}

// Takes all of today's hair but the beard, as from a hair code.
pub fn Order.set_scalp(edit self, scalp: Scalp) {
  claim @today == Lengths { top: scalp.top, sides: scalp.sides, beard: old @today.beard }
  claim @last_fade == scalp.fade and @remainders == scalp.remainders
  claim @shape_today == old @shape_today
  claim @cut == old @cut and @has_chosen_beard == old @has_chosen_beard

  @today.top = scalp.top
  @today.sides = scalp.sides
  @last_fade = scalp.fade
  @remainders = scalp.remainders
}

// Giving the beard a length chooses it, even if that's today's.
pub fn Order.set_length(edit self, area: Area, notch: Notch) {
  claim is_set(old @cut.lengths, @cut.lengths, area, notch)
  claim @cut == Cut { ..old @cut, lengths: @cut.lengths } and has_same_hair(self, old self)
  claim @has_chosen_beard == (area == :beard or old @has_chosen_beard)

  @cut.lengths.set(area, notch)
  if area == :beard { @has_chosen_beard = true }
}

// Takes back his choice of a length for the beard.
pub fn Order.leave_beard(edit self) {
  claim not @has_chosen_beard and has_same_hair(self, old self)
  claim is_same_but_for_beard_length(@cut, old @cut)

  @has_chosen_beard = false
  @cut.lengths.beard = @today.beard
}

// Takes everything from `cut` but the beard's length, which a style or a shape doesn't choose.
pub fn Order.restyle(edit self, cut: Cut) {
  claim is_same_but_for_beard_length(@cut, cut) and has_same_hair(self, old self)
  claim @cut.lengths.beard == old @cut.lengths.beard and @has_chosen_beard == old @has_chosen_beard

  @cut = with_beard(cut, @cut.lengths.beard)
}

pub fn Order.set_service(edit self, service: Service, is_wanted: Bool) {
  claim every other: Service {
    @cut.services.has(other)
      == if other == service { is_wanted } else { (old @cut.services).has(other) }
  }

  claim @cut == Cut { ..old @cut, services: @cut.services } and has_same_hair(self, old self)
  claim @has_chosen_beard == old @has_chosen_beard

  @cut.services.set(service, is_wanted)
}

// Takes the whole of a cut, as from a code, and so whether its beard was chosen.
pub fn Order.restore(edit self, request: Request) {
  claim @has_chosen_beard == request.has_chosen_beard and has_same_hair(self, old self)
  claim is_same_but_for_beard_length(@cut, request.cut)
  claim if request.has_chosen_beard { @cut == request.cut }

  @cut = request.on(@today)
  @has_chosen_beard = request.has_chosen_beard
}

pub fn Order.plan(self, kit: Kit) -> Plan {
  claim result.cut == @cut and result.has_chosen_beard == @has_chosen_beard
  claim result.today == @today and result.kit == kit
  claim result.last_fade == showing(@last_fade, @today.sides)
  claim @today.beard == 0 or result.shape_today == @shape_today

  Plan(
    @cut,
    @today,
    kit,
    has_chosen_beard: @has_chosen_beard,
    last_fade: @last_fade,
    shape_today: @shape_today,
  )
}

pub fn Order.card(self, kit: Kit, date: Date) -> Card {
  Card { plan: @plan(kit), date, remainders: @remainders }
}

spec fn has_same_hair(one: Order, other: Order) -> Bool {
  one.today == other.today
    and one.last_fade == other.last_fade
    and one.shape_today == other.shape_today
    and one.remainders == other.remainders
}

spec fn is_set(before: Lengths, after: Lengths, area: Area, notch: Notch) -> Bool {
  every other: Area {
    after.notch(other) == if other == area { notch } else { before.notch(other) }
  }
}

spec fn is_same_but_for_beard_length(one: Cut, other: Cut) -> Bool {
  one == Cut { ..other, lengths: Lengths { ..other.lengths, beard: one.lengths.beard } }
}

// Whatever guards the barber has, no tool shortens it. It adds nothing to the wait, unless he has
// picked a Goatee or Lined up that's larger than he has.
pub proof fn unchosen_beard_does_no_harm(order: Order, kit: Kit) {
  require not order.has_chosen_beard
  claim order.plan(kit).beard.tool == :untouched
  claim order.plan(kit).beard.length >= order.today.at(:beard)

  spec plan = order.plan(kit)
  spec for_head = max(
    weeks_for_area(order.today, order.cut.lengths, :top),
    max(weeks_for_area(order.today, order.cut.lengths, :sides), weeks_for_edge(plan)),
  )

  claim weeks_for_cut(plan)
    == if order.cut.beard_shape != :full and wants_larger_shape(plan) {
      max(for_head, (order.today.at(:beard) + 19) / 20)
    } else {
      for_head
    }
}

// Nor does its code touch the beard that he has next time, whatever the page held till then.
pub proof fn code_chooses_no_beard(order: Order, next_time: Order, kit: Kit) {
  require not order.has_chosen_beard
  claim read_code(code_for(order.plan(kit).request())) returns request
    and restored(next_time, request).plan(kit).beard.tool == :untouched

  code_restores_cut(order.plan(kit).request())
}

spec fn restored(order: Order, request: Request) -> Order {
  var changed = order
  changed.restore(request)
  changed
}

// Saying what shape his beard has changes neither the cut that he has asked for nor either code.
pub proof fn shape_today_changes_no_code(order: Order, shape: BeardShape, kit: Kit, date: Date) {
  spec before = order.card(kit, date)
  spec after = with_shape_today(order, shape).card(kit, date)
  claim after.plan.request() == before.plan.request()
  claim code_for(after.plan.request()) == code_for(before.plan.request())
  claim hair_code_for(record_of(after)) == hair_code_for(record_of(before))
}

spec fn with_shape_today(order: Order, shape: BeardShape) -> Order {
  var changed = order
  changed.set_shape_today(shape)
  changed
}

// Back with both codes once his wait is over, he needs no growth but perhaps his beard's. That's so
// whatever the page held till then, and whatever guards the barber has by then.
pub proof fn back_after_wait_is_long_enough(card: Card, day: Date, next_time: Order, kit: Kit) {
  require days_between(card.date, day) >= 7 * weeks_for_cut(card.plan)
  claim read_code(code_for(card.plan.request())) returns request
    and read_hair_code(hair_code_for(record_of(card))) returns record
    and has_hair_for_cut(with_scalp(restored(next_time, request), record.grown_to(day)).plan(kit))

  code_restores_cut(card.plan.request())
  hair_code_restores_record(record_of(card))
  wait_regrows_enough(card, day)
}

spec fn with_scalp(order: Order, scalp: Scalp) -> Order {
  var changed = order
  changed.set_scalp(scalp)
  changed
}

// The card that he makes on the day that he's back with a hair code, if he moves no slider in
// Today.
spec fn card_on_return(record: HairRecord, visit: Date, order: Order, kit: Kit) -> Card {
  with_scalp(order, record.grown_to(visit)).card(kit, visit)
}

// A visit that leaves his top alone costs it nothing, if it comes after a whole number of weeks.
pub proof fn rounding_never_adds_up(
  record: HairRecord,
  visit: Date,
  day: Date,
  order: Order,
  kit: Kit,
) {
  require days_between(record.date, visit) >= 0 and days_between(visit, day) >= 0
  require days_between(record.date, visit) % 7 == 0
  require card_on_return(record, visit, order, kit).plan.top.tool == :untouched

  spec later = record_of(card_on_return(record, visit, order, kit)).grown_to(day)
  claim later.top == record.grown_to(day).top

  // So that holds however many such visits he makes.
  claim later.top_length() == record.grown_to(day).top_length()
}

// Nor does a visit ever add length, whenever it comes and whatever is cut.
pub proof fn visit_adds_no_length(
  record: HairRecord,
  visit: Date,
  day: Date,
  order: Order,
  kit: Kit,
) {
  require days_between(record.date, visit) >= 0 and days_between(visit, day) >= 0

  spec later = record_of(card_on_return(record, visit, order, kit)).grown_to(day)
  spec growth = 30 * (days_between(record.date, day) / 7)
  claim later.top_length() <= record.left.top_length() + growth
  claim later.sides_length() <= record.left.sides_length() + growth
  claim later.shortest() <= record.left.shortest() + growth

  spec (back, card) = (record.grown_to(visit), card_on_return(record, visit, order, kit))
  spec (first, rest) = (days_between(record.date, visit) / 7, days_between(visit, day) / 7)
  spec left = record_of(card).left
  prove 30 * first + 30 * rest <= growth
  prove back.sides_length() <= record.left.sides_length() + 30 * first
  prove back.shortest() <= record.left.shortest() + 30 * first
  prove left.sides_length() <= back.sides_length()
  prove left.shortest() <= back.shortest()
  prove later.sides_length() <= left.sides_length() + 30 * rest
  prove later.shortest() <= left.shortest() + 30 * rest
}

spec fn has_hair_for_cut(plan: Plan) -> Bool {
  plan.today.at(:top) >= plan.cut.lengths.at(:top)
    and plan.today.at(:sides) >= plan.cut.lengths.at(:sides)
    and weeks_for_edge(plan) == 0
}
