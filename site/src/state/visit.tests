import test_tabs { BrowserTab, css }
import ../helpers { NoGraphics, enter, go_to, leave_box, open_at, pick, slide, start_new_customer }
import ../rules/cut { BeardShape }
import ../rules/cut_code { code_for }
import ../rules/length { length_of }
import ../rules/styles { Haircut }
import ../words/names
import ./easel { Graphics }

with test_tabs, Graphics = NoGraphics {}

type Move =
  | give_todays_beard(Notch)
  | give_todays_top
  | slide_beard(Notch)
  | toggle_box
  | pick_shape(BeardShape)
  | pick_style(Haircut)
  | adjust_hair
  | tick_service
  | type_code(Request)
  | follow_link(Request)
  | reload
  | new_customer

type Moves = List<Move> where it.size <= 8

// What he has told the page about his beard. On a fresh page, today's is 10 mm.
data Told { today: Notch = 6, chosen: Notch? = none, shape: BeardShape = :full }

fn Told.asked(self) -> Notch { @chosen else @today }

fn Told.restore(edit self, request: Request) {
  @chosen = if request.has_chosen_beard { request.cut.lengths.beard } else { none }
  @shape = request.cut.beard_shape
}

fn make_move(tab: BrowserTab, move: Move, edit told: Told) {
  match move {
    :give_todays_beard(notch) => {
      go_to(tab, "Today")
      tab.type(css("input[aria-label='Beard']"), "{notch}")
      told.today = notch
    }
    :give_todays_top => {
      go_to(tab, "Today")
      slide(tab, "Top", 90.0)
    }
    :slide_beard(notch) => if notch != told.asked() {
      go_to(tab, "Beard")
      tab.type(css("input[aria-label='Beard']"), "{notch}")
      told.chosen = notch
    }
    :toggle_box => {
      go_to(tab, "Beard")
      tab.click(leave_box)
      told.chosen = if told.chosen is none { told.today } else { none }
    }
    :pick_shape(shape) => if told.asked() > 0 {
      go_to(tab, "Beard")
      tab.click(names.beard_shape_name(shape).en)
      told.shape = shape
    }
    :pick_style(style) => pick(tab, style)
    :adjust_hair => {
      go_to(tab, "Hair")
      slide(tab, "Top", 45.0)
      tab.click("Round")
    }
    :tick_service => {
      go_to(tab, "Finish")
      tab.click("Hair wash")
    }
    :type_code(request) => {
      enter(tab, code_for(request))
      told.restore(request)
    }
    :follow_link(request) => {
      tab.visit("/?code={code_for(request)}")
      told.restore(request)
    }
    :reload => tab.reload()
    :new_customer => {
      start_new_customer(tab)
      tab.click("Next")
      told = Told {}
    }
  }
}

fn expect_beard(tab: BrowserTab, told: Told) {
  (asked, available) = (length_of(told.asked()), length_of(told.today))
  go_to(tab, "Beard")
  expect tab.texts(css(".length strong")) == [names.millimetres(asked).en]
  expect tab.is_checked(leave_box) == (told.chosen is none)
  expect asked == 0 or tab.is_checked(names.beard_shape_name(told.shape).en)
  expect tab.texts(css(".readout dd"))[2] == names.millimetres(min(asked, available)).en

  // He always has the hair for a buzz cut, so any wait is the beard's.
  weeks = max(0, asked - available).ceil_div(20)
  go_to(tab, "Style")
  expect tab.texts(css(".gallery button"))[0]
    == if weeks == 0 { "Buzz cut" } else { "Buzz cut +{weeks.with_noun("week", "weeks")}" }
}

test "whatever he does, the beard is the one that he chose, or else today's" (
  moves: Moves,
  last_beard: Notch,
) {
  set_time_limit(180s)
  tab = open_at("Today")
  var told = Told {}

  // Whether a move chose a length may only show when today's beard changes.
  for move in moves + [Move.give_todays_beard(last_beard)] {
    make_move(tab, move, edit told)
    expect_beard(tab, told)
  }
}
