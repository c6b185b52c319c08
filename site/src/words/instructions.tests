import ../rules/cut { Cut, Request, Services }
import ../rules/kit { Kit }
import ../rules/length { Lengths, last_notch }
import ../rules/samples { chosen }
import ./phrase { Language }

const today = samples.millimetres(60.0, 25.0, 10.0)

fn written(plan: Plan, language: Language) -> List<Text> {
  instructions_for(plan).map(line => joined([line.title, line.detail], " | ").text(language))
}

test "a card says the same in both languages" {
  var services = Services {}
  services.set(:cologne, true)
  services.set(:wash, true)
  cut = Cut {
    lengths: samples.millimetres(45.0, 4.5, 3.0),
    styling: :parted,
    fade: :low,
    neckline: :round,
    beard_shape: :goatee,
    services,
  }

  expect written(Plan(chosen(cut), today, Kit {}), :en) == [
    "Top | Scissors, leaving 45 mm, parted at the side",
    "Into the top | #1½ → #2 → #3 → #5 → Scissors",
    "Sides and back | Clipper #1½ (4.5 mm)",
    "Fade | Low: Razor → #0 → #½ → #1 → #1½",
    "Neckline | Round",
    "Beard | Clipper #1 (3 mm), goatee only, shave the rest",
    "Finish | Hair wash, Lemon cologne",
  ]

  expect written(Plan(chosen(cut), today, Kit {}), :tr) == [
    "Üst | Makasla, 45 mm kalacak, yandan ayrılacak",
    "Üste bağlama | 1½ no → 2 no → 3 no → 5 no → Makas",
    "Yanlar ve arka | Makineyle 1½ numara (4,5 mm)",
    "Geçiş (fade) | Alçak: Ustura → 0 no → ½ no → 1 no → 1½ no",
    "Ense | Yuvarlak",
    "Sakal | Makineyle 1 numara (3 mm), sadece top sakal kalacak",
    "Bakım | Saç yıkama, Limon kolonyası",
  ]
}

test "a buzz cut has nothing to comb or to blend" {
  plan = Plan(
    chosen(Cut { lengths: samples.millimetres(3.0, 3.0, 0.0), styling: :swept_back }),
    today,
    Kit {},
  )
  expect written(plan, :en) == [
    "Top | Clipper #1 (3 mm)",
    "Sides and back | Clipper #1 (3 mm)",
    "Fade | None",
    "Neckline | Natural",
    "Beard | Clean shave",
  ]

  expect cautions_for(plan).is_empty()
}

test "the barber is told to leave an area that's being grown, and why" {
  plan = Plan(chosen(Cut { lengths: samples.millimetres(80.0, 13.0, 13.0) }), today, Kit {})
  expect written(plan, :en)[0] == "Top | Don't shorten (60 mm), combed forward"
  expect cautions_for(plan).map(caution => caution.tr) == [
    "Üst: 80 mm için 7 hafta uzaması gerek. Bugün 60 mm kalıyor.",
    "Sakal: 13 mm için 2 hafta uzaması gerek. Bugün 10 mm kalıyor.",
  ]
}

test "the beard's line has a length only if he chose one, and a shape only for a beard to keep" (
  cut: Cut,
  kit: Kit,
  has_chosen_beard: Bool,
) {
  for beard in 0..=last_notch {
    lines =
      instructions_for(Plan(Request { cut, has_chosen_beard }, Lengths { ..today, beard }, kit))
    shape = shaping(cut.beard_shape)
    line = lines.first_where(it => it.title.en == "Beard") else panic("a card has a beard line")
    if not has_chosen_beard and (beard == 0 or cut.beard_shape == :full) {
      expect line.detail == phrase("Leave as it is", "Olduğu gibi kalacak")
    } else if not has_chosen_beard {
      expect line.detail == phrase("Don't shorten, {shape.en}", "Kısaltılmayacak, {shape.tr}")
    } else if cut.lengths.beard == 0 {
      expect line.detail == phrase("Clean shave", "Sinekkaydı tıraş")
    } else if beard == 0 {
      expect line.detail == phrase("Don't shave", "Tıraş edilmeyecek")
    } else {
      expect line.detail.en.contains(" mm") and line.detail.en.ends_with(shape.en)
    }
  }
}

test "a man who's growing out his sides isn't clipped closer than he asked for them" {
  shaved_sides = samples.millimetres(60.0, 0.5, 0.0)
  plan = Plan(chosen(Cut { lengths: samples.millimetres(60.0, 25.0, 0.0) }), shaved_sides, Kit {})
  expect written(plan, :en)[..3] == [
    "Top | Scissors, leaving 60 mm, combed forward",
    "Into the top | #8 → Scissors",
    "Sides and back | Don't shorten (0.5 mm)",
  ]

  expect cautions_for(plan).map(caution => caution.en) == [
    "Sides and back: 25 mm needs 9 weeks of growth. Today it stays at 0.5 mm.",
    "The top isn't cut below 25 mm, so there's a step until the sides have grown.",
  ]
}

test "a top and sides that are both being grown out aren't blended" {
  short = samples.millimetres(16.0, 3.0, 0.0)
  plan = Plan(chosen(Cut { lengths: samples.millimetres(120.0, 35.0, 0.0) }), short, Kit {})
  expect written(plan, :en)[..2]
    == ["Top | Don't shorten (16 mm), combed forward", "Sides and back | Don't shorten (3 mm)"]
}

test "sides that are nearly long enough run into the top with no step" {
  nearly = samples.millimetres(60.0, 4.5, 0.0)
  plan = Plan(chosen(Cut { lengths: samples.millimetres(35.0, 6.0, 0.0) }), nearly, Kit {})
  expect written(plan, :en)[1] == "Into the top | #2 → #3 → #5 → Scissors"
  expect cautions_for(plan).map(caution => caution.en)
    == ["Sides and back: 6 mm needs 1 week of growth. Today it stays at 4.5 mm."]
}

// His sides are 3 mm at their shortest, as an old fade leaves them, so the rest still needs
// cutting.
test "an area that's left uncut for want of a guard says so, even at the length that he asked for" {
  lengths = samples.millimetres(6.0, 3.0, 0.0)
  plan = Plan(chosen(Cut { lengths }), samples.millimetres(60.0, 3.0, 0.0), Kit { missing: [:one] })
  expect written(plan, :en)[2] == "Sides and back | Don't shorten (3 mm)"
  expect cautions_for(plan) == [
    phrase(
      "Sides and back: The barber has no 3 mm guard, so it will be left as it is.",
      "Yanlar ve arka: Berberde 3 mm tarak yok, bu yüzden olduğu gibi kalacak.",
    ),
  ]
}

test "a card's dates are in both languages" {
  plan = Plan(chosen(Cut { lengths: samples.millimetres(120.0, 35.0, 10.0) }), today, Kit {})
  lines = dates_for(samples.card_for(plan, "2027-03-01"))
  expect lines.map(line => joined([line.title, line.detail], ": ")) == [
    phrase("Date: 1 March 2027", "Tarih: 1 Mart 2027"),
    phrase("Next visit: 5 April 2027", "Sonraki tıraş: 5 Nisan 2027"),
    phrase("Long enough on: 19 July 2027", "Yeterince uzayacağı gün: 19 Temmuz 2027"),
  ]
  expect date_name(samples.day("2027-01-31")) == phrase("31 January 2027", "31 Ocak 2027")
  expect date_name(samples.day("2027-12-09")) == phrase("9 December 2027", "9 Aralık 2027")
}
