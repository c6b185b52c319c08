// A card is a plan and a date, and says when to come back.
import time { Date, days_between }
import ./estimate { HairRecord, Scalp }
import ./growth { weeks_for_cut }
import ./plan { Plan }

// `left` is the hair that the plan leaves him with, which is for the hair code alone.
pub data Card { plan: Plan, date: Date, left: Scalp }

// Whether this is the card of a man who came in with this hair, as every Order's card is.
pub spec fn Card.is_for(self, today: Scalp) -> Bool {
  today.is_today_in(@plan) and @left == today.left_by(@plan)
}

pub fn Card.hair_record(self) -> HairRecord { HairRecord { date: @date, left: @left } }

// The closer a fade starts, the sooner it grows out.
pub fn Card.next_visit(self) -> Date {
  claim days_between(@date, result) == match @plan.fade.first()?.length {
    some(0..=5) => 14
    some(_) => 21
    none => 35
  }

  first = @plan.fade.first() else return @weeks_later(5)
  @weeks_later(if first.is_guard() { 3 } else { 2 })
}

// The day that the wait ends. It's none if the cut needs no growth.
pub fn Card.long_enough_on(self) -> Date? {
  claim (result is none) == (weeks_for_cut(@plan) == 0)
  claim if result is some(day) { days_between(@date, day) == 7 * weeks_for_cut(@plan) }

  wait = weeks_for_cut(@plan)
  if wait == 0 { none } else { @weeks_later(wait) }
}

fn Card.weeks_later(self, weeks: Int) -> Date {
  @date.plus_days(7 * weeks) else panic("a card is made well before the year 10000")
}
