// Reads any card as its readers would, by picking the guards and the figures out of its words.
// It uses none of the code that writes them.
import ../rules/cut { Cut, Request }
import ../rules/kit { Blade, Kit }
import ../rules/length { Area, Lengths, last_notch, length_of }
import ../rules/order { Order }
import ../rules/plan { Pass, Plan }
import ../rules/samples { DrawnOrder, chosen }
import ./advice
import ./instructions { cautions_for, instructions_for }
import ./phrase { Phrase }

const area_titles: [Str; 3] = ["Üst", "Yanlar ve arka", "Sakal"]

fn words_of(text: Str) -> List<Text> {
  var plain: Text = text
  for mark in [", ", ". ", ": ", "(", ")", "#"] { plain = "{plain} ".replace(mark, " ") }
  plain.words().list().map(word => "{word}")
}

// Each word that comes just before one of these units, as the 6 does in "6 mm".
fn figures_before(units: [Str], text: Str) -> List<Text> {
  words = words_of(text)
  var figures = List<Text>()
  for i in 1..words.size {
    if units.has(words[i]) { figures.push(words[i - 1]) }
  }

  figures
}

// In tenths of a millimetre. Turkish writes 4.5 as 4,5.
fn lengths_in(turkish: Str) -> List<Int> {
  figures_before(["mm"], turkish).map(figure => {
    digits = if figure.has(',') { figure.replace(",", "") } else { "{figure}0" }
    digits.to_int() else panic("a length is a number")
  })
}

fn guards_in(turkish: Str) -> List<Text> { figures_before(["no", "numara"], turkish) }

fn numbers_of(passes: [Pass]) -> List<Text> {
  passes.filter_map(pass => match pass.tool {
    :blade(blade) if blade != :razor => some("{blade.number}")
    else => none
  })
}

fn turkish_under(title: Str, plan: Plan) -> Text {
  instructions_for(plan).first_where(line => line.title.tr == title)?.detail.tr else ""
}

fn all_phrases(plan: Plan) -> List<Phrase> {
  instructions_for(plan).map(line => line.detail) + cautions_for(plan) + [advice.verdict(plan)]
}

test "the card never names a guard that the barber hasn't got" (drawn: DrawnOrder, kit: Kit) {
  lacking = kit.missing.filter(blade => blade.length > 5).map(blade => "{blade.number}")
  for words in all_phrases(drawn.order().plan(kit)) {
    expect not guards_in(words.tr).any(number => lacking.has(number))
  }
}

test "the Turkish gives each area's own guard and length" (drawn: DrawnOrder, kit: Kit) {
  plan = drawn.order().plan(kit)
  for i, pass in [plan.top, plan.sides, plan.beard] {
    line = turkish_under(area_titles[i], plan)
    expect guards_in(line) == numbers_of([pass])
    expect line.starts_with("Makasla") == (pass.tool == :scissors)

    // Bare skin needs no length, unless he's leaving a bare scalp to grow.
    is_bare = pass.length == 0 and (pass.tool != :untouched or Area.all[i] == :beard)
    is_unchosen = Area.all[i] == :beard and not plan.has_chosen_beard
    expect lengths_in(line) == if is_bare or is_unchosen { [] } else { [Int(pass.length)] }
  }
}

test "the Turkish gives each blend's guards, in order" (drawn: DrawnOrder, kit: Kit) {
  plan = drawn.order().plan(kit)
  blends = [("Geçiş (fade)", plan.fade_passes()), ("Üste bağlama", plan.crown_passes())]
  for (title, passes) in blends {
    line = turkish_under(title, plan)
    expect guards_in(line) == numbers_of(passes)
    is_left = passes.all(pass => pass.tool == :untouched)
    expect line.split_text(" → ").count(_ => true) == if is_left { 1 } else { passes.size }
  }
}

// A blend can lack a tool only on short hair, which generated lengths seldom give.
test "a blend's line names a tool, or else says to leave the hair as it is" (cut: Cut, kit: Kit) {
  for top in 0..=6 {
    for sides in 0..=top {
      asked = Cut { ..cut, lengths: Lengths { ..cut.lengths, sides } }
      for line in instructions_for(Plan(chosen(asked), Lengths { top, sides, beard: 0 }, kit)) {
        if line.title.tr != "Üste bağlama" { continue }
        words = words_of(line.detail.tr)
        names_tool = ["Ustura", "no", "Makas"].any(tool => words.has(tool))
        expect names_tool
          or line.detail == Phrase { en: "Leave as it is", tr: "Olduğu gibi kalacak" }
      }
    }
  }
}

test "he reads the same figures in English as the barber does in Turkish" (
  drawn: DrawnOrder,
  kit: Kit,
) {
  for words in all_phrases(drawn.order().plan(kit)) {
    expect words_of(words.en).filter(is_figure)
      == words_of(words.tr).filter(is_figure).map(figure => figure.replace(",", "."))
  }
}

fn is_figure(word: Str) -> Bool { word == "½" or word[0].is_digit() }

// Lets an area grow a week at a time, by the README's rates.
fn weeks_to_grow(area: Area, today: Lengths, wanted: Lengths) -> Int {
  var length: Int = today.at(area), weeks = 0
  while length < wanted.at(area) {
    length += if area == :beard { 20 } else { 30 }
    weeks += 1
  }

  weeks
}

// The same for the edge of his last fade, by the README's words.
fn weeks_for_edge(order: Order) -> Int {
  last = order.last_fade else return 0
  if last.edge == order.today().sides { return 0 }
  var needed: Int = order.cut.lengths.at(:sides)
  if Int(order.cut.fade) >= Int(last.height) {
    needed = min(needed, length_of(order.cut.fade_start))
  }

  var weeks = 0
  while length_of(last.edge) + 30 * weeks < needed { weeks += 1 }
  weeks
}

// And for the bare part of a larger shape than he has, unless the card leaves his beard as it is.
fn weeks_for_shape(order: Order) -> Int {
  is_left = turkish_under("Sakal", order.plan(Kit {})) == "Olduğu gibi kalacak"
  if order.today().beard == 0 or is_left { return 0 }
  is_larger = match order.shape_today {
    :full => false
    :lined => order.cut.beard_shape == :full
    :goatee => order.cut.beard_shape is :full | :lined
    :moustache => order.cut.beard_shape != :moustache
  }

  if not is_larger { return 0 }
  weeks_to_grow(:beard, Lengths { ..order.today(), beard: 0 }, order.cut.lengths)
}

test "the card gives each area's wait, the edge's and the shape's, and the verdict gives the longest" (
  drawn: DrawnOrder,
  kit: Kit,
) {
  order = drawn.order()
  plan = order.plan(kit)
  var waits = Area.all.map(area => weeks_to_grow(area, order.today(), order.cut.lengths))
  waits.extend([weeks_for_edge(order), weeks_for_shape(order)])
  for i, title in ["Üst", "Yanlar ve arka", "Sakal", "Önceki geçiş", "Sakal şekli"] {
    cautions = cautions_for(plan).filter(caution => caution.tr.starts_with("{title}: "))
    expect cautions.flat_map(caution => figures_before(["hafta"], caution.tr)) == as_read(waits[i])
  }

  expect figures_before(["hafta"], advice.verdict(plan).tr) == as_read(waits.max() else 0)
}

fn as_read(weeks: Int) -> List<Text> {
  if weeks == 0 { [] } else { ["{weeks}"] }
}

test "an area that isn't cut has a caution, which blames only a guard that's really missing" (
  cut: Cut,
  kit: Kit,
  has_chosen_beard: Bool,
) {
  lacking = kit.missing.map(blade => Int(blade.length))
  for notch in 0..=last_notch {
    today = Lengths { top: notch, sides: notch, beard: notch }
    plan = Plan(Request { cut, has_chosen_beard }, today, kit)
    for title in area_titles {
      reasons = cautions_for(plan).filter(caution => caution.tr.starts_with("{title}: "))
      if title == "Sakal" and not has_chosen_beard {
        expect reasons.is_empty()
      } else if turkish_under(title, plan).starts_with("Kısaltılmayacak") {
        expect reasons.size == 1
      }

      for reason in reasons {
        expect not reason.tr.contains("tarak yok") or lacking.has(lengths_in(reason.tr)[0])
      }
    }
  }
}
