// The small drawings. Each is centered on the origin, and fits a square that's 100 units wide.
import ../rules/order { Piece }

pub view Figure(piece: Piece) {
  <g class="figure {piece.name}">
    <ellipse class="shadow" cy="31" rx="27" ry="6"/>
    if piece.side == :scribe { <Monk/> } else { <Bird/> }
  </g>
}

// A piece by itself, to stand among words.
pub view Portrait(piece: Piece, ...svg) {
  <svg viewBox="-42 -46 84 84" aria-hidden="true" ...><Figure piece={piece}/></svg>
}

view Monk() {
  <path class="coat" d="M-24 29 Q-26 0 -12 -9 H12 Q26 0 24 29 Q0 35 -24 29Z"/>
  <path class="coat" d="M2 -43 Q20 -32 19 -15 Q18 -1 0 0 Q-18 -1 -19 -15 Q-20 -33 2 -43Z"/>
  <ellipse class="face" cy="-16" rx="11.5" ry="11"/>
  <path class="eye" d="M-4.5 -18 v1 M4.5 -18 v1"/>
  <path class="crease" d="M-3 -10.5 h6"/>
  <path class="book" d="M0 10 Q-7 5 -14 7 V20 Q-7 18 0 23 Q7 18 14 20 V7 Q7 5 0 10 V23"/>
}

view Bird() {
  <path class="legs" d="M-1 22 V31 h-8 M11 22 V31 h-8"/>
  <path class="beak" d="M-18 -41 L-32 -34 L-17 -31Z"/>
  <path
    class="coat"
    d="M-19 -38 C-17 -47 -3 -47 -3 -36 C-3 -24 -12 -12 -8 -2 C2 -8 20 -4 35 -11 C34 10 22 24 4 24 C-12 24 -21 16 -20 3 C-19 -10 -11 -21 -12 -30 Q-20 -31 -19 -38Z"
  />
  <path class="crease" d="M-5 7 C2 18 18 14 24 2 M7 9 Q13 9 17 4"/>
  <path class="eye" d="M-11.5 -38 v0.5"/>
}

pub view Haystack() {
  <ellipse class="shadow" cy="35" rx="41" ry="7"/>
  <path class="crease" d="M0 -32 V-45"/>
  <path class="hay" d="M-38 33 C-40 -4 -22 -33 0 -35 C22 -33 40 -4 38 33 Q0 40 -38 33Z"/>
  <path
    class="straw"
    d="M-30 -2 Q0 9 30 -2 M-8 -24 l-6 15 M5 -24 l2 17 M16 -18 l5 11 M-26 12 l-2 14 M-12 15 l-1 14 M3 13 v12 M16 15 l1 14 M28 10 l2 14"
  />
}

pub view Tree() {
  <ellipse class="shadow" cy="38" rx="30" ry="6"/>
  <path class="trunk" d="M-9 38 Q-4 24 -6 8 H6 Q4 24 9 38Z"/>
  <path
    class="leaves"
    d="M-24 14 A16 16 0 0 1 -31 -15 A17 17 0 0 1 -12 -35 A18 18 0 0 1 16 -34 A17 17 0 0 1 32 -13 A16 16 0 0 1 22 15 Q0 24 -24 14Z"
  />
  <path class="apples" d="M-18 -10 h0.1 M2 -25 h0.1 M19 -8 h0.1 M-2 3 h0.1"/>
}

// The pond alone covers four squares.
pub view Pond() {
  <path
    class="water"
    d="M-88 -50 C-88 -96 -40 -90 0 -88 S92 -98 89 -44 S98 40 86 68 S30 88 -4 89 S-92 96 -89 44 S-88 -20 -88 -50Z"
  />
  <path
    class="ripples"
    d="M-58 -48 q9 -8 18 0 t18 0 M14 -14 q9 -8 18 0 t18 0 M-50 14 q9 -8 18 0 t18 0 M-8 58 q9 -8 18 0 t18 0"
  />
  <path class="leaves" d="M46 -54 l13 -7 a15 12 0 1 0 2 10Z"/>
  <path class="reeds" d="M-66 76 q-1 -18 -6 -30 M-58 78 v-38 M-50 78 q1 -14 7 -26"/>
  <path class="rushes" d="M-58 44 v-11 M-72 47 l-3 -8"/>
}

pub view Quill(...svg) {
  <svg viewBox="0 0 64 64" aria-hidden="true" ...>
    <path
      class="feather"
      d="M60 4 C36 4 20 18 16 45 C25 44 31 42 36 38 L32 36 C42 35 48 31 52 24 L47 24 C55 20 59 12 60 4Z"
    />
    <path class="crease" d="M50 12 Q26 28 7 59"/>
  </svg>
}

pub view Owl(...svg) {
  <svg viewBox="0 0 64 64" aria-hidden="true" ...>
    <path class="plumage" d="M11 6 L22 13 Q32 10 42 13 L53 6 Q58 60 32 60 Q6 60 11 6Z"/>
    <ellipse class="book" cx="22.5" cy="27" rx="9" ry="9"/>
    <ellipse class="book" cx="41.5" cy="27" rx="9" ry="9"/>
    <path class="eye" d="M23.5 26.5 v1.5 M40.5 26.5 v1.5"/>
    <path class="beak" d="M28 35 H36 L32 43Z"/>
    <path class="crease" d="M21 47 l3 3 l3 -3 M37 47 l3 3 l3 -3"/>
  </svg>
}
