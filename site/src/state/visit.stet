// The customer who's in the chair. His visit lasts as long as the tab does, so that a reload loses
// nothing. A tab may last for months, so his hair counts only for a while after he has given it.
import json { Json }
import locale
import storage
import time { Date }
import ../head/appearance { Appearance }
import ../head/portrait { Sitting }
import ../rules/card { Card }
import ../rules/cut { BeardShape, Cut, Fade, Request, Service }
import ../rules/estimate { HairRecord }
import ../rules/length { Area, Lengths, Notch, notch_at }
import ../rules/look { When }
import ../rules/order { Order }
import ../rules/plan { Plan }
import ./shop

const usual_hair = Lengths { top: notch_at(60.0), sides: notch_at(25.0), beard: notch_at(10.0) }

const first_cut = Cut {
  lengths: Lengths { ..usual_hair, top: notch_at(35.0), sides: notch_at(6.0) },
  fade: :mid,
}

const hair_lasts = 12h

data Visit {
  order: Order = Order(usual_hair, first_cut),
  today_given_at: Moment? = none,
  // The date of the card whose hair code set today's lengths, until he gives them.
  estimated_from: Date? = none,
  appearance: Appearance = Appearance {},
  has_seen_cut: Bool = false,
}

Visit is Json {
  is_saved = true
  version = 2

  // Those visits began with a 3 mm beard, lined up, so only another length is known to be his
  // choice. In doubt he keeps today's beard, because hair can't be put back.
  fn upgrade(take old: VisitV1) -> Visit {
    var order = Order(old.today, old.cut)
    if old.cut.lengths.beard != notch_at(3.0) {
      order.restore(Request { cut: old.cut, has_chosen_beard: true })
    } else if old.cut.beard_shape == :lined {
      order.restyle(Cut { ..old.cut, beard_shape: :full })
    }

    Visit { order, appearance: old.appearance, has_seen_cut: old.has_seen_cut }
  }
}

// A visit as it was first saved, with no record of whether the beard was chosen.
data VisitV1 {
  today: Lengths = Lengths { top: notch_at(60.0), sides: notch_at(25.0), beard: notch_at(10.0) },
  cut: Cut = Cut {
    lengths: Lengths { top: notch_at(35.0), sides: notch_at(6.0), beard: notch_at(3.0) },
    fade: :mid,
    beard_shape: :lined,
  },
  appearance: Appearance = Appearance {},
  has_seen_cut: Bool = false,
}

VisitV1 is Json

live saved = storage.slot("visit", Visit {}, area: :tab, shows_notice: false)

var now = Clock.now()
var shown = When.before_cut

pub live is_today_given = @saved.value.today_given_at?.is_within_last(hair_lasts, @now) else false
pub live when: When = if @is_today_given { @shown } else { :before_cut }
pub live estimated_from = @saved.value.estimated_from
pub live today = @saved.value.order.today()
pub live last_fade = @saved.value.order.last_fade
pub live shape_today = @saved.value.order.shape_today
pub live wanted = @saved.value.order.cut
pub live looks = @saved.value.appearance
pub live has_failed = @saved.has_failed
pub live has_seen_cut = @saved.value.has_seen_cut
pub live todays_plan = @saved.value.order.plan(shop.guards)
pub live has_chosen_beard = @todays_plan.has_chosen_beard
pub live sitting = Sitting { plan: @todays_plan, when: @when, appearance: @looks }

// The card is dated the day that he last gave his hair.
pub live todays_card: Card? =
  @saved.value.today_given_at.map(moment => @saved.value.order.card(shop.guards, day_of(moment)))

fn day_of(moment: Moment) -> Date {
  locale.local_date(moment) else panic("a device knows its own time zone")
}

// What today's plan would be if he picked another style.
pub fn plan_if_restyled(styled: Cut) -> Plan {
  var order = copy @saved.value.order
  order.restyle(styled)
  order.plan(shop.guards)
}

// One long sleep would end late, since timers stop while a phone is asleep.
task watch_the_clock {
  run while @is_today_given

  loop {
    await sleep(1s)
    @now = Clock.now()
  }
}

// He says that today's lengths are right as they stand.
pub fn give_today() {
  moment = Clock.now()
  @now = moment
  @saved.change(it => {
    it.today_given_at = moment
    it.estimated_from = none
  })
}

pub fn set_today(area: Area, notch: Notch) {
  @saved.change(it => it.order.set_today(area, notch))
  give_today()
  show(:before_cut)
}

pub fn set_last_fade(height: Fade) {
  @saved.change(it => it.order.set_last_fade(height))
  show(:before_cut)
}

pub fn set_edge(notch: Notch) {
  @saved.change(it => it.order.set_edge(notch))
  give_today()
  show(:before_cut)
}

pub fn set_shape_today(shape: BeardShape) {
  @saved.change(it => it.order.set_shape_today(shape))
  show(:before_cut)
}

pub fn set_looks(chosen: Appearance) { @saved.change(it => it.appearance = chosen) }

// A change to the cut is always shown as it would be today.
pub fn restyle(chosen: Cut) {
  @saved.change(it => it.order.restyle(chosen))
  show(:after_cut(0))
}

pub fn set_length(area: Area, notch: Notch) {
  @saved.change(it => it.order.set_length(area, notch))
  show(:after_cut(0))
}

pub fn leave_beard() {
  @saved.change(it => it.order.leave_beard())
  show(:after_cut(0))
}

pub fn restore(restored: Request) {
  @saved.change(it => it.order.restore(restored))
  show(:after_cut(0))
}

// The lengths are only an estimate, so he has to give them again.
pub fn restore_hair(record: HairRecord) {
  scalp = record.grown_to(day_of(Clock.now()))
  @saved.change(it => {
    it.order.set_scalp(scalp)
    it.today_given_at = none
    it.estimated_from = record.date
  })
}

pub fn set_service(service: Service, is_wanted: Bool) {
  @saved.change(it => it.order.set_service(service, is_wanted))
}

pub fn show(time: When) {
  @shown = time
  if time != :before_cut and not @has_seen_cut { @saved.change(it => it.has_seen_cut = true) }
}

pub fn start_over() { @saved.set(Visit {}) }

// All that a slider can change, so that a drag which turns into a scroll can be taken back.
pub type Snapshot { visit: Visit, shown: When }

pub fn snapshot() -> Snapshot { Snapshot { visit: @saved.value, shown: @shown } }

pub fn put_back(before: Snapshot) {
  if @saved.value != before.visit { @saved.set(before.visit) }
  @shown = before.shown
}
