// Small drawings for the choices whose names a visitor may not know.
import ../rules/cut { Fade, Neckline, full_height }

const back_of_head = "M8 18a14 15 0 0 1 28 0c0 7-3 11-5 15v9H13v-9c-2-4-5-8-5-15Z"

view Sketch(children: view()) {
  <svg viewBox="0 0 44 44" width="44" height="44" aria-hidden="true">children()</svg>
}

view BackOfHead() {
  <path d="M9 19c-5-3-5 7 1 8M35 19c5-3 5 7-1 8" class="skin"/>
  <path d={back_of_head} class="skin"/>
}

pub view FadeSketch(fade: Fade) {
  <Sketch>
    <linearGradient
      id="fade-{Int(fade)}"
      gradientUnits="userSpaceOnUse"
      x1="0"
      x2="0"
      y1="37"
      y2="10"
    >
      <stop offset={F64(fade.foot) / F64(full_height)} stop-opacity="0"/>
      <stop offset={F64(fade.head) / F64(full_height)}/>
    </linearGradient>
    <BackOfHead/>
    <path d={back_of_head} fill="url(#fade-{Int(fade)})"/>
  </Sketch>
}

table nape(neckline: Neckline) -> Literal {
  :natural => "M8 18a14 15 0 0 1 28 0c0 7-4 11-6 19l-2-3-2 5-2-4-2 4-2-4-2 4-2-5-2 3c-2-8-6-12-6-19Z"
  :square  => "M8 18a14 15 0 0 1 28 0c0 7-5 10-6 17H14c-1-7-6-10-6-17Z"
  :round   => "M8 18a14 15 0 0 1 28 0c0 9-6 18-14 18S8 27 8 18Z"
}

pub view NecklineSketch(neckline: Neckline) {
  <Sketch>
    <BackOfHead/>
    <path d={nape(neckline)} class="hair"/>
  </Sketch>
}
