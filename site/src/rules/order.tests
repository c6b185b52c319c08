import ./hair_code { hair_code_for, read_hair_code }
import ./length { notch_at }
import ./samples { DrawnOrder, day }

// He's back after some days with his newest hair code, may move a slider in Today, and gets a cut.
data Return { days: Days, slid: (Area, Notch)?, cut: Cut, is_growing: Bool }
type Days = Int where 0 <= it <= 40
type Returns = List<Return> where it.size <= 12

// What he last set or had cut, plus the growth since. `shortest` is anywhere on the sides.
data Head { top: Int, sides: Int, shortest: Int }

fn Head.grow(edit self, weeks: Int) {
  self = Head {
    top: @top + 30 * weeks,
    sides: @sides + 30 * weeks,
    shortest: @shortest + 30 * weeks,
  }
}

fn Head.cut(edit self, plan: Plan) {
  if plan.top.tool != :untouched { @top = plan.top.length }
  if plan.sides.tool != :untouched { @sides = plan.sides.length }
  @shortest = min(min(@shortest, @sides), plan.fade.first()?.length else @sides)
}

fn shortest_on_sides(order: Order) -> Int {
  length_of(order.last_fade?.edge else order.today().sides)
}

test "over any run of visits, the top loses nothing to rounding, and no estimate is too long" (
  first: DrawnOrder,
  kit: Kit,
  returns: Returns,
) {
  var order = first.order(), date = day("2027-03-01")
  var head = Head {
    top: order.top_today,
    sides: order.sides_today,
    shortest: shortest_on_sides(order),
  }

  if order.plan(kit).last_fade is none { head.shortest = head.sides }

  for next in returns {
    card = order.card(kit, date)
    head.cut(card.plan)
    head.grow(next.days / 7)
    date = date.plus_days(next.days) else panic("it's still 2028 at the latest")
    order.set_scalp(read_hair_code(hair_code_for(card.hair_record())).grown_to(date))
    expect order.today().top == notch_at(F64(head.top) / 10.0)
    expect order.today().at(:sides) <= head.sides and shortest_on_sides(order) <= head.shortest

    if next.slid is some((area, notch)) {
      order.set_today(area, notch)
      if area == :top { head.top = length_of(notch) }
      if area == :sides {
        head = Head { ..head, sides: length_of(notch), shortest: shortest_on_sides(order) }
      }
    }

    // A generated cut is seldom longer than his hair for several visits in a row.
    grown_out = Cut { ..next.cut, lengths: Lengths { top: 29, sides: 29, beard: 0 } }
    order.restyle(if next.is_growing { grown_out } else { next.cut })
  }
}
