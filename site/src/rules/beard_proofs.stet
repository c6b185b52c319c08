// What holds for his beard, all the way from his order to the card's codes. The page calls none of
// this, and `stet prove` checks it.
import time { Date }
import ./cut { BeardShape }
import ./cut_code { code_for }
import ./growth { wants_larger_shape, weeks_for_area, weeks_for_cut, weeks_for_edge }
import ./hair_code { hair_code_for }
import ./kit { Kit }
import ./order { Order }

// Whatever guards the barber has, no tool shortens a beard whose length he hasn't chosen. It adds
// nothing to the wait, unless he has picked a Goatee or Lined up that's larger than he has.
pub proof fn unchosen_beard_does_no_harm(order: Order, kit: Kit) {
  require not order.has_chosen_beard
  claim order.plan(kit).beard.tool == :untouched
  claim order.plan(kit).beard.length >= order.today().at(:beard)

  spec plan = order.plan(kit)
  spec for_head = max(
    weeks_for_area(order.today(), order.cut.lengths, :top),
    max(weeks_for_area(order.today(), order.cut.lengths, :sides), weeks_for_edge(plan)),
  )

  claim weeks_for_cut(plan)
    == if order.cut.beard_shape != :full and wants_larger_shape(plan) {
      max(for_head, (order.today().at(:beard) + 19) / 20)
    } else {
      for_head
    }
}

// Saying what shape his beard has changes neither the cut that he has asked for nor either code.
pub proof fn shape_today_changes_no_code(order: Order, shape: BeardShape, kit: Kit, date: Date) {
  spec before = order.card(kit, date)
  spec after = with_shape_today(order, shape).card(kit, date)
  claim after.plan.request() == before.plan.request()
  claim code_for(after.plan.request()) == code_for(before.plan.request())
  claim hair_code_for(after.hair_record()) == hair_code_for(before.hair_record())
}

spec fn with_shape_today(order: Order, shape: BeardShape) -> Order {
  var changed = order
  changed.set_shape_today(shape)
  changed
}
