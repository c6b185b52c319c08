// What the barber cuts with.
import json { Json }
import ./length { Length }

// Whatever cuts to a fixed length, from the shortest to the longest: a razor, the clipper with
// nothing on it, and the clipper's numbered guards.
pub table Blade  | length: Length | number: Str {
  razor          | 0              | ""
  bare_clipper   | 5              | "0"
  half           | 15             | "½"
  one            | 30             | "1"
  one_and_a_half | 45             | "1½"
  two            | 60             | "2"
  three          | 100            | "3"
  four           | 130            | "4"
  five           | 160            | "5"
  six            | 190            | "6"
  seven          | 220            | "7"
  eight          | 250            | "8"
}

pub Blade is Json

pub fn Blade.is_guard(self) -> Bool {
  // Anything that leaves more than half a millimetre is a guard, which a barber may lack.
  claim result == (@length > 5)

  self != :razor and self != :bare_clipper
}

// Scissors over a comb can cut to any length from this one up.
pub const shortest_scissor_cut = 100

// Every barber has a razor, a clipper and scissors, but he may lack any of the guards.
pub data Kit { missing: List<Blade> = [] }
pub Kit is Json

pub fn Kit.owns(self, blade: Blade) -> Bool {
  claim if blade.is_guard() { result == not @missing.has(blade) } else { result }

  not blade.is_guard() or not @missing.has(blade)
}

pub spec fn Kit.is_full(self) -> Bool {
  every blade: Blade { @owns(blade) }
}

pub fn Kit.set_owned(edit self, guard: Blade, is_owned: Bool) {
  claim if guard.is_guard() { @owns(guard) == is_owned }

  // Ticking one guard never brings back another, or takes one away.
  claim every other: Blade { other == guard or @owns(other) == (old self).owns(other) }

  @missing.retain(other => other != guard)
  if not is_owned { @missing.push(guard) }
}

// The shortest blade in the kit that leaves at least this length.
pub fn Kit.shortest_from(self, length: Int) -> Blade? {
  claim if result is some(found) { @owns(found) and found.length >= length }
  claim every blade: Blade {
    if @owns(blade) and blade.length >= length {
      result is some(found) and found.length <= blade.length
    }
  }

  Blade.all.first_where(blade => @owns(blade) and blade.length >= length)
}
