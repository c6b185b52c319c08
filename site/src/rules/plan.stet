// What the barber will do today, given the cut that's wanted, the hair that's there and his kit.
import ./blend { blades_between, has_none_to_spare, is_best_step, is_smooth, is_whole_blend }
import ./cut { BeardShape, Cut, Request }
import ./kit { Blade, Kit, shortest_scissor_cut }
import ./last_fade { LastFade, showing }
import ./length { Area, Length, Lengths, is_on_scale, length_of }

pub type Tool = blade(Blade) | scissors | untouched

// What's done to one area, and the length that it leaves.
pub data Pass { tool: Tool, length: Length }

// Whether the barber can really make this pass, on hair of the length that's available.
spec fn is_possible(pass: Pass, kit: Kit, available: Length) -> Bool {
  match pass.tool {
    :blade(blade) => kit.owns(blade) and pass.length == blade.length and pass.length <= available
    :scissors => shortest_scissor_cut <= pass.length <= available
    :untouched => pass.length == available
  }
}

// Whether nothing that the barber has would come closer to the wanted length, without going under
// it. Leaving the hair alone is the last resort, since only its shortest part has today's length.
spec fn is_closest(pass: Pass, kit: Kit, available: Length, wanted: Length) -> Bool {
  every other: Pass {
    if is_possible(other, kit, available) and other.length >= wanted {
      pass.length <= other.length and (pass.tool != :untouched or other.tool == :untouched)
    }
  }
}

// Comes as close to the wanted length as the hair and the kit allow. Where a guard is missing it
// errs on the long side, because hair can't be put back.
fn pass_for(kit: Kit, available: Length, wanted: Length) -> Pass {
  claim is_possible(result, kit, available)
  claim min(wanted, available) <= result.length <= available
  claim result.length <= max(wanted, shortest_scissor_cut)
  claim every blade: Blade {
    if kit.owns(blade) and blade.length >= wanted { result.length <= blade.length }
  }

  var best = Pass { tool: :scissors, length: max(wanted, shortest_scissor_cut) }
  if kit.shortest_from(wanted) is some(blade) and blade.length <= best.length {
    best = pass_with(blade)
  }

  // Today's length is that of an area's shortest part, so a pass at that length still has work.
  if best.length <= available { best } else { Pass { tool: :untouched, length: available } }
}

// Whether the blade is his, is shorter than the sides, and isn't closer than was asked.
spec fn can_start_fade(blade: Blade, cut: Cut, kit: Kit, sides: Length) -> Bool {
  kit.owns(blade) and length_of(cut.fade_start) <= blade.length < sides
}

spec fn is_fade_start(first: Blade, cut: Cut, kit: Kit, sides: Length) -> Bool {
  can_start_fade(first, cut, kit, sides) and every blade: Blade {
    if can_start_fade(blade, cut, kit, sides) { first.length <= blade.length }
  }
}

// Only this file can make a Plan, so these claims hold for every plan that the page has.
pub type Plan {
  pub readonly cut: Cut,
  pub readonly has_chosen_beard: Bool,
  // If he has a last fade, today's sides are the hair above it.
  pub readonly today: Lengths,
  pub readonly last_fade: LastFade?,
  // Today's beard is the hair inside this shape. With no beard it's Full, which leaves nothing out.
  pub readonly shape_today: BeardShape,
  pub readonly kit: Kit,
  pub readonly top: Pass,
  pub readonly sides: Pass,
  pub readonly beard: Pass,
  // The blades that lead from the hairline up to the sides, shortest first.
  pub readonly fade: List<Blade>,
  // Where the blend into the top starts. That's the sides' own pass, unless they're being grown.
  pub readonly rim: Pass,
  // The blades that lead on from the rim into the top.
  pub readonly crown: List<Blade>,
}
  claim @has_chosen_beard or (@beard.tool == :untouched and @cut.lengths.beard == @today.beard)
  claim if @last_fade is some(last) { last.edge < @today.sides }
  claim @today.beard > 0 or @shape_today == :full
  claim is_possible(@top, @kit, @today.at(:top))
  claim is_possible(@sides, @kit, @today.at(:sides))
  claim is_possible(@beard, @kit, @today.at(:beard))
  claim is_on_scale(@top.length) and is_on_scale(@sides.length)
  // No area is cut shorter than was asked.
  claim @top.length >= min(@cut.lengths.at(:top), @today.at(:top))
  claim @sides.length >= min(@cut.lengths.at(:sides), @today.at(:sides))
  claim @beard.length >= min(@cut.lengths.at(:beard), @today.at(:beard))
  claim every blade in @fade { @kit.owns(blade) and blade.length < @sides.length }
  // Hair can't be put back, so no guard goes into the top that's closer than he asked for the
  // sides.
  claim every blade in @crown { blade.length >= @cut.lengths.at(:sides) }
  claim if @today.at(:sides) >= @cut.lengths.at(:sides) {
    @rim == @sides
  } else {
    is_possible(@rim, @kit, @today.at(:top))
      and @rim.length >= min(@cut.lengths.at(:sides), @today.at(:top))
      and is_closest(@rim, @kit, @today.at(:top), @cut.lengths.at(:sides))
  }
  claim is_whole_blend(@kit, @rim.length, @crown, @top.length)
  claim has_none_to_spare(@rim.length, @crown, @top.length)
  // He gets a fade if he asked for one and the barber has anything to start it with. It starts
  // with the closest such blade, and runs all the way up to the sides.
  claim @fade.is_empty()
    == (@cut.fade == :off
      or every blade: Blade { not can_start_fade(blade, @cut, @kit, @sides.length) })
  claim if @fade.first() is some(first) {
    is_fade_start(first, @cut, @kit, @sides.length)
      and is_whole_blend(@kit, first.length, @fade[1..], @sides.length)
      and has_none_to_spare(first.length, @fade[1..], @sides.length)
  }

pub fn Plan.new(
  request: Request,
  today: Lengths,
  kit: Kit,
  last_fade: LastFade? = none,
  shape_today: BeardShape = :full,
) -> Plan {
  claim result.cut == request.on(today) and result.has_chosen_beard == request.has_chosen_beard
  claim result.today == today and result.kit == kit
  claim result.last_fade == showing(last_fade, today.sides)
  claim today.beard == 0 or result.shape_today == shape_today

  // A missing guard costs no more than it must.
  claim every area: Area {
    if area != :beard or request.has_chosen_beard {
      is_closest(result.pass(area), kit, today.at(area), request.cut.lengths.at(area))
    }
  }

  claim every blade in result.fade { blade.length >= length_of(request.cut.fade_start) }

  // With all the guards and enough hair, he gets just what he asked for.
  claim every area: Area {
    if kit.is_full() and result.cut.lengths.at(area) <= today.at(area) {
      result.pass(area).length == result.cut.lengths.at(area)
    }
  }

  cut = request.on(today)
  top = pass_for(kit, today.at(:top), cut.lengths.at(:top))
  sides = pass_for(kit, today.at(:sides), cut.lengths.at(:sides))
  fade = fade_blades(cut, kit, sides.length)

  // Today's length is that of the beard's shortest part, so even a pass at that length takes some.
  beard = if request.has_chosen_beard {
    pass_for(kit, today.at(:beard), cut.lengths.at(:beard))
  } else {
    Pass { tool: :untouched, length: today.at(:beard) }
  }

  // A blend down to sides that are still too short would take off hair that he's waiting for.
  rim = if today.at(:sides) < cut.lengths.at(:sides) {
    pass_for(kit, today.at(:top), cut.lengths.at(:sides))
  } else {
    sides
  }

  crown = blades_between(kit, rim.length, top.length)
  Plan {
    cut,
    has_chosen_beard: request.has_chosen_beard,
    today,
    last_fade: showing(last_fade, today.sides),
    shape_today: if today.beard == 0 { :full } else { shape_today },
    kit,
    top,
    sides,
    beard,
    fade,
    rim,
    crown,
  }
}

fn fade_blades(cut: Cut, kit: Kit, sides: Length) -> List<Blade> {
  if cut.fade == :off { return [] }
  first = kit.shortest_from(length_of(cut.fade_start)) else return []
  if first.length >= sides { return [] }
  var blades = blades_between(kit, first.length, sides)
  blades.insert(0, first)
  blades
}

pub fn Plan.request(self) -> Request { Request { cut: @cut, has_chosen_beard: @has_chosen_beard } }

// A beard with no chosen length isn't shortened, but any shape other than Full still has to be
// shaved, if he has a beard to shave.
pub fn Plan.leaves_beard_as_it_is(self) -> Bool {
  not @has_chosen_beard and (@cut.beard_shape == :full or @today.beard == 0)
}

pub fn Plan.pass(self, area: Area) -> Pass {
  match area {
    :top => @top
    :sides => @sides
    :beard => @beard
  }
}

// Whether the passes go from one to the other, in rising steps that are as good as the kit allows.
spec fn runs_between(passes: [Pass], kit: Kit, first: Pass, last: Pass) -> Bool {
  passes.size >= 2
    and passes[0] == first
    and passes[passes.size - 1] == last
    and every i in 1..passes.size {
      passes[i - 1].length < passes[i].length
        and is_best_step(kit, passes[i - 1].length, passes[i].length)
    }
}

// The whole fade, from the hairline up to the sides. It's empty if there's no fade.
pub fn Plan.fade_passes(self) -> List<Pass> {
  claim every pass in result { is_possible(pass, @kit, @today.at(:sides)) }
  claim result.size == if @fade.is_empty() { 0 } else { @fade.size + 1 }
  claim every i in 0..@fade.size { result[i].tool == :blade(@fade[i]) }
  claim if @fade.first() is some(first) {
    runs_between(result, @kit, Pass { tool: :blade(first), length: first.length }, @sides)
  }

  if @fade.is_empty() { [] } else { @fade.map(pass_with) + [@sides] }
}

// The whole blend from the rim into the top. It's empty unless the top is the longer.
pub fn Plan.crown_passes(self) -> List<Pass> {
  claim every pass in result { pass == @sides or is_possible(pass, @kit, @today.at(:top)) }
  claim if @top.length > @rim.length {
    runs_between(result, @kit, @rim, @top)
      and result.size == @crown.size + 2
      and every i in 0..@crown.size { result[i + 1].tool == :blade(@crown[i]) }
  } else {
    result.is_empty()
  }

  if @top.length <= @rim.length { return [] }
  var passes = @crown.map(pass_with)
  passes.insert(0, @rim)
  passes.push(@top)
  passes
}

// A blend between two areas that are both left uncut may have nothing for the barber to do.
pub fn has_tool(passes: [Pass]) -> Bool { passes.any(pass => pass.tool != :untouched) }

fn pass_with(blade: Blade) -> Pass { Pass { tool: :blade(blade), length: blade.length } }

// A barber who has all the guards leaves no line, in the fade or on the way into the top.
pub proof fn full_kit_blends_smoothly(plan: Plan) {
  require plan.kit.is_full()
  claim are_smooth(plan.fade_passes()) and are_smooth(plan.crown_passes())
}

spec fn are_smooth(passes: [Pass]) -> Bool {
  every i in 1..passes.size { is_smooth(passes[i - 1].length, passes[i].length) }
}

// His last fade makes no difference to the tools or the blends.
pub proof fn last_fade_changes_no_tool(request: Request, today: Lengths, kit: Kit, last: LastFade) {
  claim Plan { ..Plan(request, today, kit, last_fade: last), last_fade: none }
    == Plan(request, today, kit)
}

// Nor does the shape of today's beard.
pub proof fn shape_today_changes_no_tool(
  request: Request,
  today: Lengths,
  kit: Kit,
  last_fade: LastFade?,
  shape: BeardShape,
) {
  claim Plan {
    ..Plan(request, today, kit, last_fade: last_fade, shape_today: shape),
    shape_today: :full,
  } == Plan(request, today, kit, last_fade: last_fade)
}
