// The hair that the customer has, and the cut that he's asking for. What follows from these
// edits is proved in beard_proofs.stet and return_proofs.stet.
import json { Json }
import time { Date }
import ./card { Card }
import ./cut { BeardShape, Cut, Fade, Request, Service, with_beard }
import ./kit { Kit }
import ./last_fade { LastFade, showing }
import ./length { Area, Lengths, Notch, Remainders }
import ./plan { Plan }
import ./regrowth { Scalp }

// Only this file can change an Order, so the claims hold whatever the page does.
pub type Order {
  pub readonly today: Lengths,
  pub readonly last_fade: LastFade? = none,
  // The shape that his beard has today. It's kept while he has no beard.
  pub readonly shape_today: BeardShape = :full,
  // What rounding took off a hair code's top and sides, each until he moves its slider in Today.
  remainders: Remainders = Remainders {},
  pub readonly cut: Cut,
  pub readonly has_chosen_beard: Bool,
}
  // Until he chooses a length, the beard's follows today's.
  claim @has_chosen_beard or @cut.lengths.beard == @today.beard
  claim if @last_fade is some(last) { last.edge <= @today.sides }
  claim @remainders.suit(@today.top, @today.sides)

pub Order is Json

// Starts from `cut`, with today's beard in place of its own.
pub fn Order.new(today: Lengths, cut: Cut) -> Order {
  claim result.today == today and is_same_but_for_beard_length(result.cut, cut)
  claim not result.has_chosen_beard and result.last_fade is none and result.shape_today == :full
  claim result.remainders == Remainders {}

  Order { today, cut: with_beard(cut, today.beard), has_chosen_beard: false }
}

pub fn Order.set_today(edit self, area: Area, notch: Notch) {
  claim is_set(old @today, @today, area, notch)
  claim @has_chosen_beard == old @has_chosen_beard and @shape_today == old @shape_today
  claim is_same_but_for_beard_length(@cut, old @cut)
  claim if @has_chosen_beard { @cut == old @cut }

  // The length that he sets takes the place of that area's estimate, and of no other.
  claim @remainders.top == if area == :top { 0 } else { old @remainders.top }
  claim @remainders.sides == if area == :sides { 0 } else { old @remainders.sides }

  // The sides push the edge down, and never pull it up.
  claim @last_fade?.height == (old @last_fade)?.height
  claim if old @last_fade is some(last) { @last_fade?.edge == min(last.edge, @today.sides) }

  @today.set(area, notch)
  if area == :top { @remainders.top = 0 }
  if area == :sides { @remainders.sides = 0 }
  if not @has_chosen_beard { @cut.lengths.beard = @today.beard }
  if edit @last_fade is some(last) { last.edge = min(last.edge, @today.sides) }
}

// The edge starts at 0, and is kept from one height to another.
pub fn Order.set_last_fade(edit self, height: Fade) {
  claim self == Order { ..old self, last_fade: @last_fade }
  claim (@last_fade?.height else :off) == height
  claim if @last_fade is some(last) { last.edge == ((old @last_fade)?.edge else 0) }

  @last_fade = if height == :off {
    none
  } else {
    LastFade { height, edge: @last_fade?.edge else 0 }
  }
}

pub fn Order.set_edge(edit self, notch: Notch) {
  claim self == Order { ..old self, last_fade: @last_fade }
  claim @last_fade?.height == (old @last_fade)?.height
  claim if @last_fade is some(last) { last.edge == min(notch, @today.sides) }

  if edit @last_fade is some(last) { last.edge = min(notch, @today.sides) }
}

pub fn Order.set_shape_today(edit self, shape: BeardShape) {
  claim self == Order { ..old self, shape_today: shape }

  @shape_today = shape
}

// Takes all of today's hair but the beard, as from a hair code.
pub fn Order.set_scalp(edit self, scalp: Scalp) {
  claim @today == Lengths { top: scalp.top, sides: scalp.sides, beard: old @today.beard }
  claim @last_fade == scalp.fade and @remainders == scalp.remainders
  claim @shape_today == old @shape_today
  claim @cut == old @cut and @has_chosen_beard == old @has_chosen_beard

  @today.top = scalp.top
  @today.sides = scalp.sides
  @last_fade = scalp.fade
  @remainders = scalp.remainders
}

// Giving the beard a length chooses it, even if that's today's.
pub fn Order.set_length(edit self, area: Area, notch: Notch) {
  claim is_set(old @cut.lengths, @cut.lengths, area, notch)
  claim @cut == Cut { ..old @cut, lengths: @cut.lengths } and has_same_hair(self, old self)
  claim @has_chosen_beard == (area == :beard or old @has_chosen_beard)

  @cut.lengths.set(area, notch)
  if area == :beard { @has_chosen_beard = true }
}

// Takes back his choice of a length for the beard.
pub fn Order.leave_beard(edit self) {
  claim not @has_chosen_beard and has_same_hair(self, old self)
  claim is_same_but_for_beard_length(@cut, old @cut)

  @has_chosen_beard = false
  @cut.lengths.beard = @today.beard
}

// Takes everything from `cut` but the beard's length, which a style or a shape doesn't choose.
pub fn Order.restyle(edit self, cut: Cut) {
  claim is_same_but_for_beard_length(@cut, cut) and has_same_hair(self, old self)
  claim @cut.lengths.beard == old @cut.lengths.beard and @has_chosen_beard == old @has_chosen_beard

  @cut = with_beard(cut, @cut.lengths.beard)
}

pub fn Order.set_service(edit self, service: Service, is_wanted: Bool) {
  claim every other: Service {
    @cut.services.has(other)
      == if other == service { is_wanted } else { (old @cut.services).has(other) }
  }

  claim @cut == Cut { ..old @cut, services: @cut.services } and has_same_hair(self, old self)
  claim @has_chosen_beard == old @has_chosen_beard

  @cut.services.set(service, is_wanted)
}

// Takes the whole of a cut, as from a code, and so whether its beard was chosen.
pub fn Order.restore(edit self, request: Request) {
  claim @has_chosen_beard == request.has_chosen_beard and has_same_hair(self, old self)
  claim is_same_but_for_beard_length(@cut, request.cut)
  claim if request.has_chosen_beard { @cut == request.cut }

  @cut = request.on(@today)
  @has_chosen_beard = request.has_chosen_beard
}

pub fn Order.plan(self, kit: Kit) -> Plan {
  claim result.cut == @cut and result.has_chosen_beard == @has_chosen_beard
  claim result.today == @today and result.kit == kit
  claim result.last_fade == showing(@last_fade, @today.sides)
  claim @today.beard == 0 or result.shape_today == @shape_today

  request = Request { cut: @cut, has_chosen_beard: @has_chosen_beard }
  Plan(request, @today, kit, last_fade: @last_fade, shape_today: @shape_today)
}

pub fn Order.card(self, kit: Kit, date: Date) -> Card {
  Card { plan: @plan(kit), date, remainders: @remainders }
}

spec fn has_same_hair(one: Order, other: Order) -> Bool {
  one.today == other.today
    and one.last_fade == other.last_fade
    and one.shape_today == other.shape_today
    and one.remainders == other.remainders
}

spec fn is_set(before: Lengths, after: Lengths, area: Area, notch: Notch) -> Bool {
  every other: Area {
    after.notch(other) == if other == area { notch } else { before.notch(other) }
  }
}

spec fn is_same_but_for_beard_length(one: Cut, other: Cut) -> Bool {
  one == Cut { ..other, lengths: Lengths { ..other.lengths, beard: one.lengths.beard } }
}
