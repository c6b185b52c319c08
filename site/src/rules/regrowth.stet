// What a cut leaves on the head, and what that has grown into by the time that he's back.
import time { Date, days_between }
import ./card { Card }
import ./cut { Cut }
import ./growth { needed_at_edge, weekly_growth, weeks_for_cut }
import ./last_fade { LastFade, showing }
import ./length { Area, Notch, Remainders, length_of, notch_within, remainder_of, unrounded }
import ./look { Spot, length_at }
import ./plan { Plan }

// Today's hair without the beard, which men shave at home.
pub data Scalp { top: Notch, sides: Notch, fade: LastFade?, remainders: Remainders = Remainders {} }
  where showing(fade, sides) == fade and remainders.suit(top, sides)

// These are the estimates from before rounding.
pub fn Scalp.top_length(self) -> Int { unrounded(@top, @remainders.top) }
pub fn Scalp.sides_length(self) -> Int { unrounded(@sides, @remainders.sides) }

// The shortest hair anywhere on the sides.
pub fn Scalp.shortest(self) -> Int {
  if @fade is some(last) { length_of(last.edge) } else { @sides_length() }
}

// What a hair code holds.
pub data HairRecord { date: Date, left: Scalp }

pub fn record_of(card: Card) -> HairRecord {
  HairRecord { date: card.date, left: left_by(card.plan, card.remainders) }
}

fn left_by(plan: Plan, estimated: Remainders) -> Scalp {
  require estimated.suit(plan.today.top, plan.today.sides)
  claim length_of(result.top) == plan.top.length

  // Only an area that isn't shortened keeps its estimate, and sides under a lower fade don't.
  spec is_under_lower_fade = plan.last_fade is some(last)
    and not plan.fade.is_empty()
    and plan.cut.fade.head < last.height.head
  claim result.remainders.top == if plan.top.tool == :untouched { estimated.top } else { 0 }
  claim result.remainders.sides
    == if plan.sides.tool == :untouched and not is_under_lower_fade { estimated.sides } else { 0 }

  // With no last fade, it's just what the barber is told to cut.
  claim if plan.last_fade is none {
    length_of(result.sides) == plan.sides.length
      and result.fade.map(fade => (fade.height, length_of(fade.edge)))
        == plan.fade.first().map(first => (plan.cut.fade, first.length))
  }

  top = notch_within(plan.top.length)
  var sides = notch_within(plan.sides.length), fade = plan.last_fade
  if plan.fade.first() is some(first) {
    var edge = notch_within(first.length)
    if plan.last_fade is some(last) {
      edge = min(edge, last.edge)

      // Some of the hair above a lower fade is still as short as the old edge.
      if plan.cut.fade.is_lower_than(last.height) { sides = min(sides, last.edge) }
    }

    fade = LastFade { height: plan.cut.fade, edge }
  }

  are_sides_left = plan.sides.tool == :untouched and sides == plan.today.sides
  remainders = Remainders {
    top: if plan.top.tool == :untouched { estimated.top } else { 0 },
    sides: if are_sides_left { estimated.sides } else { 0 },
  }

  Scalp { top, sides, fade: showing(fade, sides), remainders }
}

// His hair on a later day, if it hasn't been cut since. Only whole weeks count.
pub fn HairRecord.grown_to(self, day: Date) -> Scalp {
  spec growth = 30 * (max(0, days_between(@date, day)) / 7)
  claim is_rounded_down(result.top, @left.top_length() + growth)
  claim is_rounded_down(result.sides, @left.sides_length() + growth)
  claim result.fade is none or result.fade?.height == @left.fade?.height

  // An edge that has caught up with the sides leaves no fade.
  claim if @left.fade is some(last) {
    is_rounded_down(result.fade?.edge else result.sides, length_of(last.edge) + growth)
  }

  // Nothing is lost to rounding, up to the end of the scale.
  claim result.top_length() == min(@left.top_length() + growth, 1500)
  claim if result.fade is none {
    result.sides_length() == min(@left.shortest() + growth, 1500)
  }

  claim if result.fade is not none {
    result.sides_length() == min(@left.sides_length() + growth, 1500)
  }

  weeks = max(0, days_between(@date, day)) / 7
  top = grown(@left.top_length(), :top, weeks)
  sides = grown(@left.sides_length(), :sides, weeks)
  edge = grown(@left.shortest(), :sides, weeks)
  regrown = @left.fade.map(last => LastFade { ..last, edge: notch_within(edge) })
  fade = showing(regrown, notch_within(sides))

  // Sides with no fade are given by their shortest part, which is still where the edge was.
  remainders = Remainders {
    top: remainder_of(top),
    sides: remainder_of(if fade is none { edge } else { sides }),
  }

  Scalp { top: notch_within(top), sides: notch_within(sides), fade, remainders }
}

spec fn is_rounded_down(notch: Notch, length: Int) -> Bool {
  every other: Notch { (other <= notch) == (length_of(other) <= length) }
}

fn grown(length: Int, area: Area, weeks: Int) -> Int { length + weeks * weekly_growth(area) }

// No length is longer than the cut left at any spot that it stands for, plus the growth since. The
// top stands for the top inside its rim, the sides for all above the fade, and the edge for the
// rest. An area that isn't shortened has the card's remainder beyond what's drawn.
pub proof fn record_never_overstates(card: Card, day: Date, spot: Spot) {
  require not spot.is_shaved

  spec scalp = record_of(card).grown_to(day)
  spec growth = 30 * (max(0, days_between(card.date, day)) / 7)
  spec most = length_at(card.plan, spot, :after_cut(0)) + growth
  spec more_on_top = if card.plan.top.tool == :untouched { 5 * card.remainders.top } else { 0 }
  spec more_on_sides = if card.plan.sides.tool == :untouched {
    5 * card.remainders.sides
  } else {
    0
  }

  claim if spot == Spot { area: :top } { scalp.top_length() <= most + more_on_top }
  claim if spot.area == :sides and scalp.fade is some(last) { length_of(last.edge) <= most }
  claim if spot.area == :sides and spot.height >= (scalp.fade?.height.head else 0) {
    scalp.sides_length() <= most + more_on_sides
  }
}

pub spec fn is_enough(scalp: Scalp, cut: Cut, growth: Int) -> Bool {
  length_of(scalp.top) + growth >= cut.lengths.at(:top)
    and length_of(scalp.sides) + growth >= cut.lengths.at(:sides)
    and if scalp.fade is some(last) { length_of(last.edge) + growth >= needed_at_edge(last, cut) }
}

// Today's cut never adds to his wait.
proof fn cut_leaves_enough(card: Card) {
  claim is_enough(record_of(card).left, card.plan.cut, 30 * weeks_for_cut(card.plan))
}

// Rounding down costs him nothing, since each length that he can ask for is on the scale.
proof fn rounding_leaves_enough(record: HairRecord, cut: Cut, weeks: Int, day: Date) {
  require is_enough(record.left, cut, 30 * weeks)
    and 0 <= 7 * weeks <= days_between(record.date, day)
  claim is_enough(record.grown_to(day), cut, 0)
}

pub proof fn wait_regrows_enough(card: Card, day: Date) {
  require days_between(card.date, day) >= 7 * weeks_for_cut(card.plan)
  claim is_enough(record_of(card).grown_to(day), card.plan.cut, 0)

  cut_leaves_enough(card)
  rounding_leaves_enough(record_of(card), card.plan.cut, weeks_for_cut(card.plan), day)
}
