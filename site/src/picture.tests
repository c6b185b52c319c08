// These read the mirror's own pixels, so they have WebGL.
import test_tabs { BrowserTab, css, open_tab, wait }
import ./helpers { give_beard, give_faded_hair, go_to, pick, remove_guards, slide }

with test_tabs

// Opens the page with few frames a second, since each takes a while to draw in software.
fn open_with_head() -> BrowserTab {
  tab = open_tab("/")
  tab.set_frame_rate(1)
  wait(1s)
  tab
}

type Seen = background | skin | hair

// What's in the mirror at a place that's given in hundredths of the picture's width and height.
fn seen_at(tab: BrowserTab, across: F64, down: F64) -> Seen {
  box = tab.bounding_box(css("#head"))
  pixel = tab.color_at(css("#head"), box.width * across / 100.0, box.height * down / 100.0)
  if pixel.a == 0 { :background } else if pixel.r > 125 { :skin } else { :hair }
}

test "the mirror shows a face from the front, and hair from the back" {
  set_time_limit(180s)
  tab = open_with_head()
  expect seen_at(tab, 10.0, 30.0) == :background
  expect seen_at(tab, 45.0, 50.0) == :skin and seen_at(tab, 50.0, 20.0) == :hair
  tab.click("Back")
  wait(3s)
  expect seen_at(tab, 45.0, 50.0) == :hair
}

test "the mirror shows no fringe that he hasn't got, until it has grown" {
  set_time_limit(180s)
  tab = open_with_head()
  tab.click("Front")
  wait(2s)
  (forehead_across, forehead_down) = (47.0, 26.5)
  expect seen_at(tab, forehead_across, forehead_down) == :hair
  slide(tab, "Top", 6.0)
  go_to(tab, "Hair")
  slide(tab, "Top", 100.0)
  tab.click("Front")
  wait(2s)
  expect seen_at(tab, forehead_across, forehead_down) == :skin
  tab.type("Weeks of growth", "8")
  wait(2s)
  expect seen_at(tab, forehead_across, forehead_down) == :hair
}

test "the card shows today's cut from three sides, even while the mirror shows growth" {
  set_time_limit(180s)
  tab = open_with_head()
  tab.click("Next")
  go_to(tab, "Card")
  tab.type("Weeks of growth", "8")
  wait(2s)

  card = tab.bounding_box(css("#card"))
  crown_and_cheek = [(180.0, 225.0), (140.0, 372.0)]
  profile_back_and_brow = [(440.0, 270.0), (630.0, 300.0)]
  back_and_faded_nape = [(900.0, 296.0), (900.0, 392.0)]
  for places in [crown_and_cheek, profile_back_and_brow, back_and_faded_nape] {
    reds = places.map(
      ((x, y)) => tab.color_at(css("#card"), x * card.width / 1080.0, y * card.width / 1080.0).r
    )

    expect reds[0] < 125 < reds[1]
  }
}

test "the gallery's quiff is only as tall as today's hair allows" {
  set_time_limit(180s)
  (top_today, is_tall) = each((60.0, true), (3.0, false))
  tab = open_with_head()
  slide(tab, "Top", top_today)
  tab.click("Next")
  wait(10s)
  quiff = css(".gallery button:nth-of-type(7) canvas")
  box = tab.bounding_box(quiff)
  expect tab.color_at(quiff, box.width * 0.55, box.height * 0.4).a == 255
  expect (tab.color_at(quiff, box.width * 0.55, box.height * 0.115).a > 128) == is_tall
}

// How light the scalp is above the ear, in the gallery's picture at this place, from 0 to 255.
fn scalp_in_gallery(tab: BrowserTab, place: Int) -> Int {
  picture = css(".gallery button:nth-of-type({place}) canvas")
  box = tab.bounding_box(picture)
  pixels = [0.32, 0.34, 0.36, 0.38].map(
    across => tab.color_at(picture, box.width * across, box.height * 0.36)
  )

  expect pixels.all(pixel => pixel.a == 255)
  pixels.sum(pixel => pixel.r) / pixels.size
}

test "the gallery gives a shaved head no hair, in any style" {
  set_time_limit(180s)
  tab = open_with_head()
  slide(tab, "Top", 0.0)
  slide(tab, "Sides and back", 0.0)
  go_to(tab, "Style")
  wait(10s)

  // Bare scalp is about 215, and one week's growth brings it down to about 135.
  for place in 1..=9 { expect scalp_in_gallery(tab, place) > 195 }
}

test "the gallery shows a buzz cut as long as the barber's guards will leave it" {
  set_time_limit(180s)
  tab = open_with_head()
  tab.click("Next")
  wait(2s)
  with_all_guards = scalp_in_gallery(tab, 1)
  go_to(tab, "Hair")
  remove_guards(tab, ["#1½ (4.5 mm)", "#2 (6 mm)"])
  go_to(tab, "Style")
  wait(2s)

  // The sides go from 4.5 mm to 10 mm, which hides more of the scalp.
  expect scalp_in_gallery(tab, 1) < with_all_guards - 20
}

// The places, in hundredths of the mirror's height, that are below and above a mid fade.
fn back_of_head(tab: BrowserTab) -> List<Seen> {
  tab.click("Back")
  wait(3s)
  [55.0, 35.0].map(down => seen_at(tab, 50.0, down))
}

test "a last fade's bare skin shows in the mirror, and after a buzz cut, on the card too" {
  set_time_limit(180s)
  (edge, nape) = each((0.0, Seen.skin), (10.0, Seen.hair))
  tab = open_with_head()
  give_faded_hair(tab, 40.0, 10.0, "Mid", edge)
  expect back_of_head(tab) == [nape, :hair]
  pick(tab, :buzz)
  go_to(tab, "Card")
  expect back_of_head(tab) == [nape, :hair]
  scale = tab.bounding_box(css("#card")).width / 1080.0
  expect (tab.color_at(css("#card"), 900.0 * scale, 392.0 * scale).r > 125) == (nape == :skin)
  tab.type("Weeks of growth", "2")
  expect back_of_head(tab) == [:hair, :hair]
}

test "the gallery's buzz cut keeps the skin that a last fade left bare" {
  set_time_limit(180s)
  (last_fade, is_bare) = each(("High", true), ("None", false))
  tab = open_with_head()
  tab.click(last_fade)
  tab.click("Next")
  wait(2s)

  // This is just in front of the ear, which is below where a high fade starts to rise.
  buzz = css(".gallery button:nth-of-type(1) canvas")
  box = tab.bounding_box(buzz)
  expect (tab.color_at(buzz, box.width * 0.43, box.height * 0.46).r > 170) == is_bare
}

// Places on the face from the front, in hundredths of the picture.
const beard_places: List<(Text, F64, F64)> = [
  ("lip", 46.4, 60.3), ("chin", 48.6, 71.8), ("jaw", 37.0, 65.0), ("cheek", 38.7, 61.0),
]

// Where the mirror shows a beard.
fn bearded(tab: BrowserTab) -> List<Text> {
  tab.click("Front")
  wait(3s)
  beard_places.filter(((_, across, down)) => seen_at(tab, across, down) == :hair).map(it => it.0)
}

test "the mirror greets him with the shape that his beard has today" {
  set_time_limit(180s)
  tab = open_with_head()
  expect bearded(tab) == ["lip", "chin", "jaw", "cheek"]
  tab.click("Moustache")
  expect bearded(tab) == ["lip"]
  tab.click("Goatee")
  expect bearded(tab) == ["lip", "chin"]
  slide(tab, "Beard", 0.0)
  expect bearded(tab).is_empty()
  slide(tab, "Beard", 13.0)
  expect bearded(tab) == ["lip", "chin"]
  tab.reload()
  expect bearded(tab) == ["lip", "chin"]
  tab.click("Full")
  expect bearded(tab) == ["lip", "chin", "jaw", "cheek"]
}

test "a lined-up beard is cut down to a goatee" {
  set_time_limit(180s)
  tab = open_with_head()
  give_beard(tab, 16.0, "Lined up")
  expect bearded(tab) == ["lip", "chin", "jaw"]
  go_to(tab, "Beard")
  tab.click("Goatee")
  slide(tab, "Beard", 10.0)
  expect bearded(tab) == ["lip", "chin"]
}

test "a goatee that's to be shaved off is there before the cut, and gone after it" {
  set_time_limit(180s)
  tab = open_with_head()
  give_beard(tab, 13.0, "Goatee")
  go_to(tab, "Beard")
  slide(tab, "Beard", 0.0)
  expect bearded(tab).is_empty()
  tab.type("Weeks of growth", "-1")
  expect bearded(tab) == ["lip", "chin"]
}

test "a haircut gives a man with a moustache no beard, in the gallery, the mirror or the card" {
  set_time_limit(180s)
  (shape, is_bare) = each(("Moustache", true), ("Full", false))
  tab = open_with_head()
  tab.click(shape)
  tab.click("Next")
  wait(2s)
  buzz = css(".gallery button:nth-of-type(1) canvas")
  box = tab.bounding_box(buzz)
  expect (tab.color_at(buzz, box.width * 0.52, box.height * 0.62).r > 125) == is_bare
  go_to(tab, "Card")
  expect (bearded(tab) == ["lip"]) == is_bare
  scale = tab.bounding_box(css("#card")).width / 1080.0
  expect (tab.color_at(css("#card"), 119.0 * scale, 437.0 * scale).r > 125) == is_bare
  tab.type("Weeks of growth", "5")
  expect bearded(tab) == ["lip", "chin", "jaw", "cheek"]
}
