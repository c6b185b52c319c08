// The hair that the customer has, and the cut that he's asking for. What follows from these
// edits is proved in beard_proofs.stet and return_proofs.stet.
part saved_order

import json { Json }
import time { Date }
import ./card { Card }
import ./cut { BeardShape, Cut, Fade, Request, Service, with_beard }
import ./estimate { Estimate, Halves, Scalp, estimate_of, notch_and_halves }
import ./kit { Kit }
import ./last_fade { LastFade, showing }
import ./length { Area, Lengths, Notch, length_of, notch_within }
import ./plan { Plan }

// Only this module can change an Order, so the claims hold whatever the page does.
pub type Order {
  // A slider puts these on a notch, but a hair code may not.
  top_today: Estimate,
  sides_today: Estimate,
  beard_today: Notch,
  pub readonly last_fade: LastFade? = none,
  // The shape that his beard has today. It's kept while he has no beard.
  pub readonly shape_today: BeardShape = :full,
  pub readonly cut: Cut,
  pub readonly has_chosen_beard: Bool,
}
  // Until he chooses a length, the beard's follows today's.
  claim @has_chosen_beard or @cut.lengths.beard == @beard_today
  claim if @last_fade is some(last) { last.edge <= notch_within(@sides_today) }

// Starts from `cut`, with today's beard in place of its own.
pub fn Order.new(today: Lengths, cut: Cut) -> Order {
  claim result.today() == today and is_same_but_for_beard_length(result.cut, cut)
  claim not result.has_chosen_beard and result.last_fade is none and result.shape_today == :full
  claim result.top_today == today.at(:top) and result.sides_today == today.at(:sides)

  Order {
    top_today: today.at(:top),
    sides_today: today.at(:sides),
    beard_today: today.beard,
    cut: with_beard(cut, today.beard),
    has_chosen_beard: false,
  }
}

// Today's lengths as the sliders have them, which is rounded down to the scale.
pub fn Order.today(self) -> Lengths {
  Lengths { top: notch_within(@top_today), sides: notch_within(@sides_today), beard: @beard_today }
}

pub fn Order.set_today(edit self, area: Area, notch: Notch) {
  claim is_set(old @today(), @today(), area, notch)
  claim @has_chosen_beard == old @has_chosen_beard and @shape_today == old @shape_today
  claim is_same_but_for_beard_length(@cut, old @cut)
  claim if @has_chosen_beard { @cut == old @cut }

  // The length that he sets takes the place of that area's estimate, and of no other.
  claim @top_today == if area == :top { length_of(notch) } else { old @top_today }
  claim @sides_today == if area == :sides { length_of(notch) } else { old @sides_today }

  // The sides push the edge down, and never pull it up.
  claim @last_fade?.height == (old @last_fade)?.height
  claim if old @last_fade is some(last) { @last_fade?.edge == min(last.edge, @today().sides) }

  match area {
    :top => @top_today = length_of(notch)
    :sides => {
      @sides_today = length_of(notch)
      if edit @last_fade is some(last) { last.edge = min(last.edge, notch) }
    }
    :beard => {
      @beard_today = notch
      if not @has_chosen_beard { @cut.lengths.beard = notch }
    }
  }
}

// The edge starts at 0, and is kept from one height to another.
pub fn Order.set_last_fade(edit self, height: Fade) {
  claim self == Order { ..old self, last_fade: @last_fade }
  claim (@last_fade?.height else :off) == height
  claim if @last_fade is some(last) { last.edge == ((old @last_fade)?.edge else 0) }

  @last_fade = if height == :off {
    none
  } else {
    LastFade { height, edge: @last_fade?.edge else 0 }
  }
}

pub fn Order.set_edge(edit self, notch: Notch) {
  claim self == Order { ..old self, last_fade: @last_fade }
  claim @last_fade?.height == (old @last_fade)?.height
  claim if @last_fade is some(last) { last.edge == min(notch, @today().sides) }

  edge = min(notch, @today().sides)
  if edit @last_fade is some(last) { last.edge = edge }
}

pub fn Order.set_shape_today(edit self, shape: BeardShape) {
  claim self == Order { ..old self, shape_today: shape }

  @shape_today = shape
}

// All of today's hair but the beard, with its estimates.
pub fn Order.scalp(self) -> Scalp {
  Scalp { top: @top_today, sides: @sides_today, fade: showing(@last_fade, @today().sides) }
}

// Takes all of today's hair but the beard, as from a hair code.
pub fn Order.set_scalp(edit self, scalp: Scalp) {
  claim @scalp() == scalp and @last_fade == scalp.fade
  claim @beard_today == old @beard_today and @shape_today == old @shape_today
  claim @cut == old @cut and @has_chosen_beard == old @has_chosen_beard

  @top_today = scalp.top
  @sides_today = scalp.sides
  @last_fade = scalp.fade
}

// Giving the beard a length chooses it, even if that's today's.
pub fn Order.set_length(edit self, area: Area, notch: Notch) {
  claim is_set(old @cut.lengths, @cut.lengths, area, notch)
  claim @cut == Cut { ..old @cut, lengths: @cut.lengths } and has_same_hair(self, old self)
  claim @has_chosen_beard == (area == :beard or old @has_chosen_beard)

  @cut.lengths.set(area, notch)
  if area == :beard { @has_chosen_beard = true }
}

// Takes back his choice of a length for the beard.
pub fn Order.leave_beard(edit self) {
  claim not @has_chosen_beard and has_same_hair(self, old self)
  claim is_same_but_for_beard_length(@cut, old @cut)

  @has_chosen_beard = false
  @cut.lengths.beard = @beard_today
}

// Takes everything from `cut` but the beard's length, which a style or a shape doesn't choose.
pub fn Order.restyle(edit self, cut: Cut) {
  claim is_same_but_for_beard_length(@cut, cut) and has_same_hair(self, old self)
  claim @cut.lengths.beard == old @cut.lengths.beard and @has_chosen_beard == old @has_chosen_beard

  @cut = with_beard(cut, @cut.lengths.beard)
}

pub fn Order.set_service(edit self, service: Service, is_wanted: Bool) {
  claim every other: Service {
    @cut.services.has(other)
      == if other == service { is_wanted } else { (old @cut.services).has(other) }
  }

  claim @cut == Cut { ..old @cut, services: @cut.services } and has_same_hair(self, old self)
  claim @has_chosen_beard == old @has_chosen_beard

  @cut.services.set(service, is_wanted)
}

// Takes the whole of a cut, as from a code, and so whether its beard was chosen.
pub fn Order.restore(edit self, request: Request) {
  claim @has_chosen_beard == request.has_chosen_beard and has_same_hair(self, old self)
  claim is_same_but_for_beard_length(@cut, request.cut)
  claim if request.has_chosen_beard { @cut == request.cut }

  @cut = request.on(@today())
  @has_chosen_beard = request.has_chosen_beard
}

pub fn Order.plan(self, kit: Kit) -> Plan {
  claim result.cut == @cut and result.has_chosen_beard == @has_chosen_beard
  claim result.today == @today() and result.kit == kit
  claim result.last_fade == showing(@last_fade, @today().sides)
  claim @beard_today == 0 or result.shape_today == @shape_today

  request = Request { cut: @cut, has_chosen_beard: @has_chosen_beard }
  Plan(request, @today(), kit, last_fade: @last_fade, shape_today: @shape_today)
}

pub fn Order.card(self, kit: Kit, date: Date) -> Card {
  claim result.plan == @plan(kit) and result.date == date and result.is_for(@scalp())

  plan = @plan(kit)
  Card { plan, date, left: @scalp().left_by(plan) }
}

spec fn has_same_hair(one: Order, other: Order) -> Bool {
  one.top_today == other.top_today
    and one.sides_today == other.sides_today
    and one.beard_today == other.beard_today
    and one.last_fade == other.last_fade
    and one.shape_today == other.shape_today
}

spec fn is_set(before: Lengths, after: Lengths, area: Area, notch: Notch) -> Bool {
  every other: Area {
    after.notch(other) == if other == area { notch } else { before.notch(other) }
  }
}

spec fn is_same_but_for_beard_length(one: Cut, other: Cut) -> Bool {
  one == Cut { ..other, lengths: Lengths { ..other.lengths, beard: one.lengths.beard } }
}
