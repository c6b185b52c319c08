import test_tabs { BrowserTab, css, open_blank_tab, open_tab, role }
import ../helpers {
  NoGraphics, enter, give_faded_hair, go_to, leave_box, long_enough, open_at, pick, read_card,
  slide, start_new_customer, todays_hair, verdict,
}
import ../rules/code { code_for }
import ../rules/cut { BeardShape }
import ../rules/length { length_of }
import ../rules/styles { Haircut }
import ../words/names
import ./easel { Graphics }

with test_tabs, Graphics = NoGraphics {}

type Move =
  | give_todays_beard(Notch)
  | give_todays_top
  | slide_beard(Notch)
  | toggle_box
  | pick_shape(BeardShape)
  | pick_style(Haircut)
  | adjust_hair
  | tick_service
  | type_code(Request)
  | follow_link(Request)
  | reload
  | new_customer

type Moves = List<Move> where it.size <= 8

// What he has told the page about his beard. On a fresh page, today's is 10 mm.
data Told { today: Notch = 6, chosen: Notch? = none, shape: BeardShape = :full }

fn Told.asked(self) -> Notch { @chosen else @today }

fn Told.restore(edit self, request: Request) {
  @chosen = if request.has_chosen_beard { request.cut.lengths.beard } else { none }
  @shape = request.cut.beard_shape
}

fn make_move(tab: BrowserTab, move: Move, edit told: Told) {
  match move {
    :give_todays_beard(notch) => {
      go_to(tab, "Today")
      tab.type(css("input[aria-label='Beard']"), "{notch}")
      told.today = notch
    }
    :give_todays_top => {
      go_to(tab, "Today")
      slide(tab, "Top", 90.0)
    }
    :slide_beard(notch) => if notch != told.asked() {
      go_to(tab, "Beard")
      tab.type(css("input[aria-label='Beard']"), "{notch}")
      told.chosen = notch
    }
    :toggle_box => {
      go_to(tab, "Beard")
      tab.click(leave_box)
      told.chosen = if told.chosen is none { told.today } else { none }
    }
    :pick_shape(shape) => if told.asked() > 0 {
      go_to(tab, "Beard")
      tab.click(names.beard_shape_name(shape).en)
      told.shape = shape
    }
    :pick_style(style) => pick(tab, style)
    :adjust_hair => {
      go_to(tab, "Hair")
      slide(tab, "Top", 45.0)
      tab.click("Round")
    }
    :tick_service => {
      go_to(tab, "Finish")
      tab.click("Hair wash")
    }
    :type_code(request) => {
      enter(tab, code_for(request))
      told.restore(request)
    }
    :follow_link(request) => {
      tab.visit("/?code={code_for(request)}")
      told.restore(request)
    }
    :reload => tab.reload()
    :new_customer => {
      start_new_customer(tab)
      tab.click("Next")
      told = Told {}
    }
  }
}

fn expect_beard(tab: BrowserTab, told: Told) {
  (asked, available) = (length_of(told.asked()), length_of(told.today))
  go_to(tab, "Beard")
  expect tab.texts(css(".length strong")) == [names.millimetres(asked).en]
  expect tab.is_checked(leave_box) == (told.chosen is none)
  expect asked == 0 or tab.is_checked(names.beard_shape_name(told.shape).en)
  expect tab.texts(css(".readout dd"))[2] == names.millimetres(min(asked, available)).en

  // He always has the hair for a buzz cut, so any wait is the beard's.
  weeks = max(0, asked - available).ceil_div(20)
  go_to(tab, "Style")
  expect tab.texts(css(".gallery button"))[0]
    == if weeks == 0 { "Buzz cut" } else { "Buzz cut +{weeks.with_noun("week", "weeks")}" }
}

test "whatever he does, the beard is the one that he chose, or else today's" (
  moves: Moves,
  last_beard: Notch,
) {
  set_time_limit(180s)
  tab = open_at("Today")
  var told = Told {}

  // Whether a move chose a length may only show when today's beard changes.
  for move in moves + [Move.give_todays_beard(last_beard)] {
    make_move(tab, move, edit told)
    expect_beard(tab, told)
  }
}

// A buzz cut for a man with a 50 mm beard.
const first_version = `{"today":{"top":20,"sides":11,"beard":16},`
  + `"cut":{"lengths":{"top":5,"sides":4,"beard":NOTCH},"styling":"forward","fade":"off",`
  + `"fade_start":0,"neckline":"square","beard_shape":"SHAPE","services":{"bits":0}},`
  + `"appearance":{"skin":"olive","hair":"dark_brown","texture":"curly"},"has_seen_cut":true}`

test "a visit that the first version saved opens, and keeps only a beard that he must have chosen" {
  (saved_notch, saved_shape, length, shape) = each(
    (3, "lined", "25 mm", "Full"),
    (3, "goatee", "25 mm", "Goatee"),
    (5, "lined", "6 mm", "Lined up"),
    (16, "full", "50 mm", "Full"),
  )

  text = first_version.replace("NOTCH", "{saved_notch}").replace("SHAPE", saved_shape)
  tab = open_blank_tab()
  tab.store(:tab, "visit", text)
  tab.visit("/")
  expect todays_hair(tab) == "70, 25, None, 50" and tab.is_checked("Curly")
  expect verdict(tab) == "" and tab.is_disabled(role(:tab, "Card"))
  slide(tab, "Beard", 25.0)
  tab.reload()
  go_to(tab, "Hair")
  expect tab.texts(css(".length strong")) == ["6 mm", "4.5 mm"] and tab.is_checked("Square")
  go_to(tab, "Beard")
  expect tab.texts(css(".length strong")) == [length] and tab.is_checked(shape)
}

// The same, as the second version first saved it, with the beard not chosen.
const second_version = `{"stet_version":2,"order":{"today":{"top":20,"sides":11,"beard":16},`
  + `"cut":{"lengths":{"top":5,"sides":4,"beard":16},"styling":"forward","fade":"off",`
  + `"fade_start":0,"neckline":"square","beard_shape":"full","services":{"bits":0}},`
  + `"has_chosen_beard":false},`
  + `"appearance":{"skin":"olive","hair":"dark_brown","texture":"curly"},"has_seen_cut":true}`

test "a visit that has no time for today's hair keeps its lengths, and asks for them first" {
  tab = open_blank_tab()
  tab.store(:tab, "visit", second_version)
  tab.visit("/")
  expect todays_hair(tab) == "70, 25, None, 50"
  expect verdict(tab) == "" and tab.is_disabled(role(:tab, "Card"))
  tab.click("Next")
  go_to(tab, "Beard")
  expect tab.texts(css(".readout dd")) == ["6 mm", "4.5 mm", "50 mm"] and tab.is_checked(leave_box)
}

test "a visit that was saved before there were last fades has none, and its card has a date" {
  set_time_limit(120s)
  tab = open_blank_tab()
  given = `"today_given_at":"2027-02-28T23:00:00Z","has_seen_cut"`
  tab.store(:tab, "visit", second_version.replace(`"has_seen_cut"`, given))
  tab.visit("/")
  expect todays_hair(tab) == "70, 25, None, 50" and verdict(tab) == long_enough
  expect read_card(tab).has("Date: 28 February 2027")
}

// The proofs take every Order's claim as given, and storage is the one way to get round it.
test "a saved visit whose unchosen beard isn't today's is dropped" {
  tab = open_tab("/")
  slide(tab, "Top", 90.0)
  go_to(tab, "Beard")
  slide(tab, "Beard", 3.0)
  text = tab.stored(:tab, "visit") else panic("the visit was saved")
  tab.reload()
  expect tab.texts(css(".length strong")) == ["90 mm", "25 mm", "10 mm"]
  tab.store(:tab, "visit", text.replace(`"has_chosen_beard":true`, `"has_chosen_beard":false`))
  tab.reload()
  expect tab.texts(css(".length strong")) == ["60 mm", "25 mm", "10 mm"]
  tab.click("Next")
  go_to(tab, "Beard")
  expect tab.texts(css(".length strong")) == ["10 mm"]
}

test "a saved visit whose estimate doesn't round down to its top is dropped" {
  tab = open_tab("/?code=VFZ-2E2-22J&h=R7BF-D32T-VG45J")
  text = tab.stored(:tab, "visit") else panic("the visit was saved")
  expect todays_hair(tab) == "80, 6, High, 0.5, 10"
  tab.store(:tab, "visit", text.replace(`"today":{"top":22`, `"today":{"top":2`))
  tab.reload()
  expect todays_hair(tab) == "60, 25, None, 10"
}

test "a saved visit whose edge is longer than its sides is dropped" {
  tab = open_tab("/")
  give_faded_hair(tab, 40.0, 10.0, "Mid", 3.0)
  text = tab.stored(:tab, "visit") else panic("the visit was saved")
  tab.store(:tab, "visit", text.replace(`"edge":3`, `"edge":7`))
  tab.reload()
  expect todays_hair(tab) == "60, 25, None, 10"
}
