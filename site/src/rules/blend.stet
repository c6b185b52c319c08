// Chooses the guards that lead from one length to a longer one without leaving a line.
import ./kit { Blade, Kit, shortest_scissor_cut }
import ./length { Length }

// Hair of this length hides the scalp, so it runs into any longer hair with no more guards.
const covers_scalp = 160

// No line shows between two passes if the second little more than doubles the first, and adds no
// more than 6 mm. The eye notices a small step most where the hair is shortest.
pub fn is_smooth(shorter: Length, longer: Length) -> Bool {
  shorter >= covers_scalp or (longer <= 2 * shorter + 5 and longer <= shorter + 60)
}

// Whether a line may show between two passes, because scissors can't get close enough to soften it.
pub fn leaves_line(shorter: Length, longer: Length) -> Bool {
  not is_smooth(shorter, longer) and shorter < shortest_scissor_cut
}

// A step is as good as the kit allows if it's smooth, or if no blade in the kit could split it.
pub spec fn is_best_step(kit: Kit, shorter: Length, longer: Length) -> Bool {
  is_smooth(shorter, longer)
    or every blade: Blade { not (kit.owns(blade) and shorter < blade.length < longer) }
}

// Whether the blades lead all the way from `low` to `high`. They're his, they rise, and no guard
// that would have hidden a line is left in the drawer.
pub spec fn is_whole_blend(kit: Kit, low: Length, blades: [Blade], high: Length) -> Bool {
  (every blade in blades { kit.owns(blade) and low < blade.length < high })
    and (every i in 1..blades.size {
      blades[i - 1].length < blades[i].length
        and is_best_step(kit, blades[i - 1].length, blades[i].length)
    })
    and is_best_step(kit, low, blades.first()?.length else high)
    and is_best_step(kit, blades.last()?.length else low, high)
}

// Whether each blade is needed, because the step across it wouldn't be smooth.
pub spec fn has_none_to_spare(low: Length, blades: [Blade], high: Length) -> Bool {
  every i in 0..blades.size {
    not is_smooth(
      if i == 0 { low } else { blades[i - 1].length },
      if i == blades.size - 1 { high } else { blades[i + 1].length },
    )
  }
}

// The blades to use between `low` and `high`, shortest first, and as few as will do.
pub fn blades_between(kit: Kit, low: Length, high: Length) -> List<Blade> {
  claim is_whole_blend(kit, low, result, high)
  claim has_none_to_spare(low, result, high)

  var blades = List<Blade>(), reached = low
  while not is_smooth(reached, high) {
    invariant reached == if blades.is_empty() { low } else { blades[blades.size - 1].length }
    invariant blades.is_empty() or is_best_step(kit, low, blades[0].length)

    // Every blade so far is needed, even if the blend stops here.
    invariant has_none_to_spare(low, blades, high)

    // The last blade went as far as it could, so the next one can't make it needless.
    invariant blades.is_empty()
      or goes_farthest(kit, blades.get(blades.size - 2)?.length else low, reached, high)

    next = next_blade(kit, reached, high) else break
    blades.push(next)
    reached = next.length
  }

  blades
}

spec fn goes_farthest(kit: Kit, from: Length, to: Length, high: Length) -> Bool {
  every blade: Blade {
    if kit.owns(blade) and to < blade.length < high { not is_smooth(from, blade.length) }
  }
}

// The longest blade that's a smooth step up, or else the nearest that there is.
fn next_blade(kit: Kit, reached: Length, high: Length) -> Blade? {
  claim if result is some(next) { kit.owns(next) and reached < next.length < high }
  claim is_best_step(kit, reached, result?.length else high)
  claim if result is some(next) { goes_farthest(kit, reached, next.length, high) }

  nearest = try kit.shortest_from(reached + 1)
  if nearest.length >= high { return none }
  farthest = Blade.all.last_where(
    blade => kit.owns(blade) and reached < blade.length < high and is_smooth(reached, blade.length)
  )

  farthest else nearest
}
