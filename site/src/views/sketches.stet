// Small drawings for the choices whose names a visitor may not know.
import ../rules/cut { BeardShape, Fade, Neckline, full_height }

const back_of_head = "M8 18a14 15 0 0 1 28 0c0 7-3 11-5 15v9H13v-9c-2-4-5-8-5-15Z"

view Sketch(children: view()) {
  <svg viewBox="0 0 44 44" width="44" height="44" aria-hidden="true">children()</svg>
}

view BackOfHead() {
  <path d="M9 19c-5-3-5 7 1 8M35 19c5-3 5 7-1 8" class="skin"/>
  <path d={back_of_head} class="skin"/>
}

pub view FadeSketch(fade: Fade) {
  <Sketch>
    <linearGradient
      id="fade-{Int(fade)}"
      gradientUnits="userSpaceOnUse"
      x1="0"
      x2="0"
      y1="37"
      y2="10"
    >
      <stop offset={F64(fade.foot) / F64(full_height)} stop-opacity="0"/>
      <stop offset={F64(fade.head) / F64(full_height)}/>
    </linearGradient>
    <BackOfHead/>
    <path d={back_of_head} fill="url(#fade-{Int(fade)})"/>
  </Sketch>
}

table nape(neckline: Neckline) -> Literal {
  :natural => "M8 18a14 15 0 0 1 28 0c0 7-4 11-6 19l-2-3-2 5-2-4-2 4-2-4-2 4-2-5-2 3c-2-8-6-12-6-19Z"
  :square  => "M8 18a14 15 0 0 1 28 0c0 7-5 10-6 17H14c-1-7-6-10-6-17Z"
  :round   => "M8 18a14 15 0 0 1 28 0c0 9-6 18-14 18S8 27 8 18Z"
}

pub view NecklineSketch(neckline: Neckline) {
  <Sketch>
    <BackOfHead/>
    <path d={nape(neckline)} class="hair"/>
  </Sketch>
}

table whiskers(shape: BeardShape) -> Literal {
  :full      => "M8 19c2 6 6 8 9 7q5-2 10 0c3 1 7-1 9-7 1 14-5 23-14 23S7 33 8 19Z"
  :lined     => "M8 19c2 8 5 13 8 13v-4q6-4 12 0v4c3 0 6-5 8-13 0 13-6 21-14 21S8 32 8 19Z"
  :goatee    => "M15 29q7-6 14 0v6q-2 6-7 6t-7-6Z"
  :moustache => "M13 31q4-7 9-5 5-2 9 5-5 0-9-2-4 2-9 2Z"
}

pub view BeardSketch(shape: BeardShape) {
  <Sketch>
    <path d="M8 18a14 15 0 0 1 28 0c0 13-6 22-14 22S8 31 8 18Z" class="skin"/>
    <path d="M8 19a14 16 0 0 1 28 0q-2-9-7-9H15q-5 0-7 9Z" class="hair"/>
    <path d="M14 18q2.5 2 5 0M25 18q2.5 2 5 0" class="line"/>
    <path d={whiskers(shape)} class="hair"/>
    <ellipse cx="22" cy="32" rx="4" ry="1.5" class="skin"/>
  </Sketch>
}
