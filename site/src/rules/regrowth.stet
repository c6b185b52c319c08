// What a cut leaves on the head, and what that has grown into by the time that he's back.
import time { Date, days_between }
import ./card { Card }
import ./cut { Cut }
import ./growth { needed_at_edge, weekly_growth, weeks_for_cut }
import ./last_fade { LastFade, showing }
import ./length { Area, Notch, Remainders, length_of, notch_within }
import ./look { Spot, length_at }
import ./plan { Plan }

// Today's hair without the beard, which men shave at home.
pub data Scalp { top: Notch, sides: Notch, fade: LastFade?, remainders: Remainders = Remainders {} }
  where showing(fade, sides) == fade and remainders.suit(top, sides)

// What a hair code holds.
pub data HairRecord { date: Date, left: Scalp }

pub fn record_of(card: Card) -> HairRecord {
  HairRecord { date: card.date, left: left_by(card.plan) }
}

fn left_by(plan: Plan) -> Scalp {
  claim length_of(result.top) == plan.top.length

  // With no last fade, it's just what the barber is told to cut.
  claim if plan.last_fade is none {
    length_of(result.sides) == plan.sides.length
      and result.fade.map(fade => (fade.height, length_of(fade.edge)))
        == plan.fade.first().map(first => (plan.cut.fade, first.length))
  }

  top = notch_within(plan.top.length)
  var sides = notch_within(plan.sides.length), fade = plan.last_fade
  if plan.fade.first() is some(first) {
    var edge = notch_within(first.length)
    if plan.last_fade is some(last) {
      edge = min(edge, last.edge)

      // Some of the hair above a lower fade is still as short as the old edge.
      if plan.cut.fade.is_lower_than(last.height) { sides = min(sides, last.edge) }
    }

    fade = LastFade { height: plan.cut.fade, edge }
  }

  Scalp { top, sides, fade: showing(fade, sides) }
}

// His hair on a later day, if it hasn't been cut since. Only whole weeks count.
pub fn HairRecord.grown_to(self, day: Date) -> Scalp {
  spec growth = 30 * (max(0, days_between(@date, day)) / 7)
  claim is_rounded_down(result.top, length_of(@left.top) + growth)
  claim is_rounded_down(result.sides, length_of(@left.sides) + growth)
  claim result.fade is none or result.fade?.height == @left.fade?.height

  // An edge that has caught up with the sides leaves no fade.
  claim if @left.fade is some(last) {
    is_rounded_down(result.fade?.edge else result.sides, length_of(last.edge) + growth)
  }

  weeks = max(0, days_between(@date, day)) / 7
  sides = grown(@left.sides, :sides, weeks)
  fade = @left.fade.map(last => LastFade { ..last, edge: grown(last.edge, :sides, weeks) })
  Scalp { top: grown(@left.top, :top, weeks), sides, fade: showing(fade, sides) }
}

spec fn is_rounded_down(notch: Notch, length: Int) -> Bool {
  every other: Notch { (other <= notch) == (length_of(other) <= length) }
}

fn grown(notch: Notch, area: Area, weeks: Int) -> Notch {
  notch_within(length_of(notch) + weeks * weekly_growth(area))
}

// No length is longer than the cut left at any spot that it stands for, plus the growth since. The
// top stands for the top inside its rim, the sides for all above the fade, and the edge for the
// rest.
pub proof fn record_never_overstates(card: Card, day: Date, spot: Spot) {
  require not spot.is_shaved

  spec scalp = record_of(card).grown_to(day)
  spec growth = 30 * (max(0, days_between(card.date, day)) / 7)
  spec most = length_at(card.plan, spot, :after_cut(0)) + growth
  claim if spot == Spot { area: :top } { length_of(scalp.top) <= most }
  claim if spot.area == :sides and scalp.fade is some(last) { length_of(last.edge) <= most }
  claim if spot.area == :sides and spot.height >= (scalp.fade?.height.head else 0) {
    length_of(scalp.sides) <= most
  }
}

pub spec fn is_enough(scalp: Scalp, cut: Cut, growth: Int) -> Bool {
  length_of(scalp.top) + growth >= cut.lengths.at(:top)
    and length_of(scalp.sides) + growth >= cut.lengths.at(:sides)
    and if scalp.fade is some(last) { length_of(last.edge) + growth >= needed_at_edge(last, cut) }
}

// Today's cut never adds to his wait.
proof fn cut_leaves_enough(plan: Plan) {
  claim is_enough(left_by(plan), plan.cut, 30 * weeks_for_cut(plan))
}

// Rounding down costs him nothing, since each length that he can ask for is on the scale.
pub proof fn wait_regrows_enough(card: Card, day: Date) {
  require days_between(card.date, day) >= 7 * weeks_for_cut(card.plan)
  claim is_enough(record_of(card).grown_to(day), card.plan.cut, 0)

  cut_leaves_enough(card.plan)
}
