import test_tabs { BrowserTab, css, open_tab, role, wait }
import time
import ../helpers {
  NoGraphics, enter, go_to, open_at, read_card, shown_card, slide, start_new_customer, verdict,
}
import ../rules/length { Area }
import ../state/easel { Graphics }
import ../words/names

with test_tabs, Graphics = NoGraphics {}

fn open_step(tab: BrowserTab) -> Text { tab.texts(css("[role=tab][aria-selected=true]")).join("") }

test "a code in a link gets no verdict before he has given his hair" {
  expect verdict(open_tab("/?code=765-233-224")) == ""
}

test "until he gives his hair, he's kept on Today, and a line says why" {
  tab = open_tab("/?code=VF5-2F2-224")
  tab.reload()
  tab.click("Ginger")
  tab.press_in(role(:tab, "Today"), "end")
  expect open_step(tab) == "Today" and verdict(tab) == ""
  expect tab.is_disabled(role(:tab, "Card")) and tab.is_disabled("Weeks of growth")
  expect tab.has_text(css(".desk footer"), "Today's hair comes first.")
  tab.click("Next")
  expect open_step(tab) == "Style" and verdict(tab) == "This cut needs 20 weeks of growth"
  expect not tab.has_text(css(".desk footer"), "Today's hair comes first.")
}

test "a card that's left open goes once his hair is 12 hours old" {
  set_time_limit(120s)
  tab = open_tab("/?code=VF5-2F2-224")
  tab.click("Next")
  expect verdict(tab) == "This cut needs 20 weeks of growth"
  go_to(tab, "Card")
  wait(11h)
  expect shown_card(tab).has("Code: VF5-2F2-224")
  wait(2h)
  if each(false, true) { tab.reload() }
  expect open_step(tab) == "Today" and verdict(tab) == "" and tab.count(css("#card")) == 0
  expect tab.texts(css(".length strong")) == ["60 mm", "25 mm", "10 mm"]
  tab.click("Next")
  expect read_card(tab).has("Code: VF5-2F2-224")
}

// Moves the time at which he gave his hair into the past, which is much quicker than waiting.
// The page reads that only when it's loaded.
fn backdate(tab: BrowserTab, age: Duration) {
  text = tab.stored(:tab, "visit") else return
  (_, some(rest)) = text.cut_text(`"today_given_at":"`) else return
  (stamp, _) = rest.cut('"')
  given_at = time.parse(stamp) else panic("the visit holds a time")
  tab.store(:tab, "visit", text.replace(stamp, "{given_at - age}"))
  tab.reload()
}

test "his hair counts for 12 hours, and not at all if the clock is put back to before he gave it" {
  (age, is_judged) = each((12h - 1m, true), (12h + 1s, false), (-1h, false))
  tab = open_tab("/")
  tab.click("Next")
  backdate(tab, age)
  expect (verdict(tab) != "") == is_judged
}

test "when his hair is too old, giving it again leaves him on Today, with his cut" {
  tab = open_at("Hair")
  slide(tab, "Top", 80.0)
  backdate(tab, 12h - 10s)
  go_to(tab, "Hair")
  wait(11s)
  slide(tab, "Top", 70.0)
  expect open_step(tab) == "Today" and verdict(tab) == "This cut needs 4 weeks of growth"
}

// No sum of these comes near to 12 hours, since the moves take time too.
table Nap   | length: Duration {
  lunch     | 5h
  night     | 8h
  next_time | 720h
}

type Move =
  | slide_today(Area)
  | pick_colour
  | press_next
  | open_hair_and_slide
  | preview_growth
  | type_code
  | follow_link
  | type_both_codes
  | follow_link_with_both_codes
  | reload
  | new_customer
  | sleep_for(Nap)
  | linger_over_hair

type Moves = List<Move> where it.size <= 8

// How long ago he gave today's hair, if he has, whether the page has had a cut to judge, and
// whether a hair code has set the lengths.
data Known { age: Duration? = none, has_cut: Bool = false, is_estimated: Bool = false }

fn Known.is_fresh(self) -> Bool { @age is some(age) and age < 12h }

fn make_move(tab: BrowserTab, move: Move, edit known: Known) {
  match move {
    :slide_today(area) => {
      go_to(tab, "Today")
      slider = css("input[aria-label='{names.area_name(area).en}']")
      tab.type(slider, if tab.value(slider) == "20" { "10" } else { "20" })
      known.age = 0s
    }
    :pick_colour => {
      go_to(tab, "Today")
      tab.click("Ginger")
    }
    :press_next => {
      // The Next after Finish opens the card, which is slow to paint.
      if open_step(tab) == "Finish" { go_to(tab, "Style") }
      if open_step(tab) == "Today" { known.age = 0s }
      tab.click("Next")
      known.has_cut = true
    }
    :open_hair_and_slide => if known.is_fresh() {
      go_to(tab, "Hair")
      tab.type("Top", "7")
      known.has_cut = true
    }
    :preview_growth => {
      tab.click(css(".ticks span", text: "8 wk"))
      if known.is_fresh() { known.has_cut = true }
    }
    :type_code => {
      enter(tab, "765-233-224")
      known.has_cut = true
    }
    :follow_link => {
      tab.visit("/?code=VF5-2F2-224")
      known.has_cut = true
    }
    :type_both_codes => {
      enter(tab, "765-233-224", hair: "F752-2TVG-4US")
      known = Known { has_cut: true, is_estimated: true }
    }
    :follow_link_with_both_codes => {
      tab.visit("/?code=VF5-2F2-224&h=F752-2TVG-4US")
      known = Known { has_cut: true, is_estimated: true }
    }
    :reload => tab.reload()
    :new_customer => {
      start_new_customer(tab)
      known = Known {}
    }
    :sleep_for(nap) => {
      backdate(tab, nap.length)
      known.age = known.age.map(age => age + nap.length)
    }
    :linger_over_hair => if known.age is some(age) and known.is_fresh() {
      backdate(tab, 12h - age - 1m)
      go_to(tab, "Hair")
      wait(61s)
      known = Known { age: 12h, has_cut: true }
    }
  }
}

test "whatever he does, his hair is judged only if he gave it in the last 12 hours" (moves: Moves) {
  set_time_limit(180s)
  tab = open_tab("/")
  var known = Known {}
  for move in moves {
    make_move(tab, move, edit known)
    expect (verdict(tab) != "") == (known.is_fresh() and known.has_cut)
    expect tab.has_text(css(".desk footer"), "1 March 2027")
      == (known.is_estimated and known.age is none)
    for step in ["Style", "Hair", "Beard", "Finish", "Card"] {
      expect tab.is_enabled(role(:tab, step)) == known.is_fresh()
    }

    if not known.is_fresh() {
      expect open_step(tab) == "Today"
        and tab.texts(css(".readout h2")) == ["Today, before the cut"]
    }
  }
}

test "Enter on the last Next takes the focus to Save picture" {
  set_time_limit(120s)
  tab = open_at("Finish")
  tab.press_in("Next", "enter")
  expect tab.is_focused("Save picture")
}

test "Enter on any step's Next leaves the focus on a control" {
  set_time_limit(120s)
  tab = open_at(each("Today", "Style", "Hair", "Beard", "Finish"))
  tab.press_in("Next", "enter")
  expect tab.count(css(".desk button:focus")) == 1
}
