// The customer who's in the chair. His visit lasts as long as the tab does, so that a reload loses
// nothing, and next month he isn't shown this month's hair.
import json { Json }
import storage
import ../head/appearance { Appearance }
import ../head/portrait { Sitting }
import ../rules/cut { Cut, Service }
import ../rules/length { Area, Lengths, Notch, notch_at }
import ../rules/look { When }
import ../rules/plan { Plan }
import ./shop

data Visit {
  today: Lengths = Lengths { top: notch_at(60.0), sides: notch_at(25.0), beard: notch_at(10.0) },
  cut: Cut = Cut {
    lengths: Lengths { top: notch_at(35.0), sides: notch_at(6.0), beard: notch_at(3.0) },
    fade: :mid,
    beard_shape: :lined,
  },
  appearance: Appearance = Appearance {},
  has_seen_cut: Bool = false,
}

Visit is Json

live saved = storage.slot("visit", Visit {}, area: :tab)

pub var when = When.before_cut

pub live today = @saved.value.today
pub live wanted = @saved.value.cut
pub live looks = @saved.value.appearance
pub live has_seen_cut = @saved.value.has_seen_cut
pub live todays_plan = Plan(@wanted, @today, shop.guards)
pub live sitting = Sitting { plan: @todays_plan, when: @when, appearance: @looks }

pub fn set_today(area: Area, notch: Notch) {
  @saved.change(it => it.today.set(area, notch))
  show(:before_cut)
}

pub fn set_looks(chosen: Appearance) { @saved.change(it => it.appearance = chosen) }

// A change to the cut is always shown as it would be today.
pub fn set_cut(chosen: Cut) {
  @saved.change(it => it.cut = chosen)
  show(:after_cut(0))
}

pub fn set_length(area: Area, notch: Notch) {
  var lengths = @wanted.lengths
  lengths.set(area, notch)
  set_cut(Cut { ..@wanted, lengths })
}

pub fn set_service(service: Service, is_wanted: Bool) {
  @saved.change(it => it.cut.services.set(service, is_wanted))
}

pub fn show(time: When) {
  @when = time
  if time != :before_cut and not @has_seen_cut { @saved.change(it => it.has_seen_cut = true) }
}

pub fn start_over() { @saved.set(Visit {}) }
