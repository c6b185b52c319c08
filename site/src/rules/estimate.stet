// His hair from one card to the next. A hair code holds a HairRecord, and `grown_to` makes today's
// Scalp of that. His Order keeps it, and `left_by` gives what goes in the next card's record.
import time { Date, days_between }
import ./growth { weekly_growth }
import ./last_fade { LastFade, showing }
import ./length { Area, Length, Notch, length_of, notch_within }
import ./plan { Pass, Plan }

// Nothing is kept of hair that's past the end of the scale, since any card would have that cut.
const longest = 1500

// A length that may be between two notches. The sliders, the pictures, the wait and the card's
// words all go by the notch below it, and only the hair code keeps the rest.
pub type Estimate = Length where it <= longest and it % 5 == 0

// His hair without the beard, which men shave at home.
pub data Scalp { top: Estimate, sides: Estimate, fade: LastFade? }
  where showing(fade, notch_within(sides)) == fade

// The shortest hair anywhere on the sides.
pub fn Scalp.shortest(self) -> Estimate {
  if @fade is some(last) { length_of(last.edge) } else { @sides }
}

// Whether this is the hair that a plan was made for.
pub spec fn Scalp.is_today_in(self, plan: Plan) -> Bool {
  plan.today.top == notch_within(@top)
    and plan.today.sides == notch_within(@sides)
    and plan.last_fade == @fade
}

// What he leaves the chair with.
pub fn Scalp.left_by(self, plan: Plan) -> Scalp {
  proved require @is_today_in(plan)
  claim length_of(notch_within(result.top)) == plan.top.length

  // Only an area that isn't shortened keeps its estimate, and sides under a lower fade don't.
  spec is_under_lower_fade = plan.last_fade is some(last)
    and not plan.fade.is_empty()
    and plan.cut.fade.head < last.height.head
  claim result.top == if plan.top.tool == :untouched { @top } else { plan.top.length }
  claim result.sides
    == if is_under_lower_fade {
      min(plan.sides.length, @shortest())
    } else if plan.sides.tool == :untouched {
      @sides
    } else {
      plan.sides.length
    }

  // With no last fade, it's just what the barber is told to cut.
  claim if plan.last_fade is none {
    length_of(notch_within(result.sides)) == plan.sides.length
      and result.fade.map(fade => (fade.height, length_of(fade.edge)))
        == plan.fade.first().map(first => (plan.cut.fade, first.length))
  }

  var sides = after_pass(@sides, plan.sides), fade = @fade
  if plan.fade.first() is some(first) {
    var edge = notch_within(first.length)
    if @fade is some(last) {
      edge = min(edge, last.edge)

      // Some of the hair above a lower fade is still as short as the old edge.
      if plan.cut.fade.is_lower_than(last.height) { sides = min(sides, length_of(last.edge)) }
    }

    fade = LastFade { height: plan.cut.fade, edge }
  }

  Scalp { top: after_pass(@top, plan.top), sides, fade: showing(fade, notch_within(sides)) }
}

fn after_pass(before: Estimate, pass: Pass) -> Estimate {
  if pass.tool == :untouched { before } else { pass.length }
}

// What a hair code holds.
pub data HairRecord { date: Date, left: Scalp }

// His hair on a later day, if it hasn't been cut since. Only whole weeks count.
pub fn HairRecord.grown_to(self, day: Date) -> Scalp {
  spec growth = 30 * (max(0, days_between(@date, day)) / 7)
  claim is_rounded_down(notch_within(result.top), @left.top + growth)
  claim is_rounded_down(notch_within(result.sides), @left.sides + growth)
  claim result.fade is none or result.fade?.height == @left.fade?.height

  // An edge that has caught up with the sides leaves no fade.
  claim if @left.fade is some(last) {
    is_rounded_down(
      result.fade?.edge else notch_within(result.sides),
      length_of(last.edge) + growth,
    )
  }

  // Nothing is lost to rounding, up to the end of the scale.
  claim result.top == min(@left.top + growth, 1500)
  claim if result.fade is none { result.sides == min(@left.shortest() + growth, 1500) }
  claim if result.fade is not none { result.sides == min(@left.sides + growth, 1500) }

  weeks = max(0, days_between(@date, day)) / 7
  sides = grown(@left.sides, :sides, weeks)
  edge = grown(@left.shortest(), :sides, weeks)
  regrown = @left.fade.map(last => LastFade { ..last, edge: notch_within(edge) })
  fade = showing(regrown, notch_within(sides))

  // Sides with no fade are given by their shortest part, which is still where the edge was.
  Scalp { top: grown(@left.top, :top, weeks), sides: if fade is none { edge } else { sides }, fade }
}

spec fn is_rounded_down(notch: Notch, length: Int) -> Bool {
  every other: Notch { (other <= notch) == (length_of(other) <= length) }
}

fn grown(length: Estimate, area: Area, weeks: Int) -> Estimate {
  min(length + weeks * weekly_growth(area), longest)
}

// A hair code and a saved visit write an estimate as the notch below it and the half millimetres
// beyond that. No notch is more than 10 mm from the next.
pub type Halves = Int where 0 <= it < 20

pub fn notch_and_halves(estimate: Estimate) -> (Notch, Halves) {
  claim result.0 == notch_within(estimate) and length_of(result.0) + 5 * result.1 == estimate

  notch = notch_within(estimate)
  (notch, (estimate - length_of(notch)) / 5)
}

// It's none for a pair that no estimate is written as.
pub fn estimate_of(notch: Notch, halves: Halves) -> Estimate? {
  claim every estimate: Estimate {
    (result == estimate) == (notch_and_halves(estimate) == (notch, halves))
  }

  estimate = try Estimate.of(length_of(notch) + 5 * halves)
  if notch_within(estimate) == notch { estimate } else { none }
}
