// What a cut leaves on the head, and what that has grown into by the time that he's back.
import time { Date, days_between }
import ./card { Card }
import ./growth { weekly_growth }
import ./last_fade { LastFade, showing }
import ./length { Area, Notch, Remainders, length_of, notch_within, remainder_of, unrounded }
import ./plan { Plan }

// Today's hair without the beard, which men shave at home.
pub data Scalp { top: Notch, sides: Notch, fade: LastFade?, remainders: Remainders = Remainders {} }
  where showing(fade, sides) == fade and remainders.suit(top, sides)

// These are the estimates from before rounding.
pub fn Scalp.top_length(self) -> Int { unrounded(@top, @remainders.top) }
pub fn Scalp.sides_length(self) -> Int { unrounded(@sides, @remainders.sides) }

// The shortest hair anywhere on the sides.
pub fn Scalp.shortest(self) -> Int {
  if @fade is some(last) { length_of(last.edge) } else { @sides_length() }
}

// What a hair code holds.
pub data HairRecord { date: Date, left: Scalp }

pub fn record_of(card: Card) -> HairRecord {
  HairRecord { date: card.date, left: left_by(card.plan, card.remainders) }
}

fn left_by(plan: Plan, estimated: Remainders) -> Scalp {
  require estimated.suit(plan.today.top, plan.today.sides)
  claim length_of(result.top) == plan.top.length

  // Only an area that isn't shortened keeps its estimate, and sides under a lower fade don't.
  spec is_under_lower_fade = plan.last_fade is some(last)
    and not plan.fade.is_empty()
    and plan.cut.fade.head < last.height.head
  claim result.remainders.top == if plan.top.tool == :untouched { estimated.top } else { 0 }
  claim result.remainders.sides
    == if plan.sides.tool == :untouched and not is_under_lower_fade { estimated.sides } else { 0 }

  // With no last fade, it's just what the barber is told to cut.
  claim if plan.last_fade is none {
    length_of(result.sides) == plan.sides.length
      and result.fade.map(fade => (fade.height, length_of(fade.edge)))
        == plan.fade.first().map(first => (plan.cut.fade, first.length))
  }

  top = notch_within(plan.top.length)
  var sides = notch_within(plan.sides.length), fade = plan.last_fade
  if plan.fade.first() is some(first) {
    var edge = notch_within(first.length)
    if plan.last_fade is some(last) {
      edge = min(edge, last.edge)

      // Some of the hair above a lower fade is still as short as the old edge.
      if plan.cut.fade.is_lower_than(last.height) { sides = min(sides, last.edge) }
    }

    fade = LastFade { height: plan.cut.fade, edge }
  }

  are_sides_left = plan.sides.tool == :untouched and sides == plan.today.sides
  remainders = Remainders {
    top: if plan.top.tool == :untouched { estimated.top } else { 0 },
    sides: if are_sides_left { estimated.sides } else { 0 },
  }

  Scalp { top, sides, fade: showing(fade, sides), remainders }
}

// His hair on a later day, if it hasn't been cut since. Only whole weeks count.
pub fn HairRecord.grown_to(self, day: Date) -> Scalp {
  spec growth = 30 * (max(0, days_between(@date, day)) / 7)
  claim is_rounded_down(result.top, @left.top_length() + growth)
  claim is_rounded_down(result.sides, @left.sides_length() + growth)
  claim result.fade is none or result.fade?.height == @left.fade?.height

  // An edge that has caught up with the sides leaves no fade.
  claim if @left.fade is some(last) {
    is_rounded_down(result.fade?.edge else result.sides, length_of(last.edge) + growth)
  }

  // Nothing is lost to rounding, up to the end of the scale.
  claim result.top_length() == min(@left.top_length() + growth, 1500)
  claim if result.fade is none {
    result.sides_length() == min(@left.shortest() + growth, 1500)
  }

  claim if result.fade is not none {
    result.sides_length() == min(@left.sides_length() + growth, 1500)
  }

  weeks = max(0, days_between(@date, day)) / 7
  top = grown(@left.top_length(), :top, weeks)
  sides = grown(@left.sides_length(), :sides, weeks)
  edge = grown(@left.shortest(), :sides, weeks)
  regrown = @left.fade.map(last => LastFade { ..last, edge: notch_within(edge) })
  fade = showing(regrown, notch_within(sides))

  // Sides with no fade are given by their shortest part, which is still where the edge was.
  remainders = Remainders {
    top: remainder_of(top),
    sides: remainder_of(if fade is none { edge } else { sides }),
  }

  Scalp { top: notch_within(top), sides: notch_within(sides), fade, remainders }
}

spec fn is_rounded_down(notch: Notch, length: Int) -> Bool {
  every other: Notch { (other <= notch) == (length_of(other) <= length) }
}

fn grown(length: Int, area: Area, weeks: Int) -> Int { length + weeks * weekly_growth(area) }
