// The two characters, a loaf and the crust. Each faces right, and is drawn around the origin.
import ../rules/game { Game, Role }

pub view Figure(role: Role) {
  match role {
    :baker => <Baker/>
    :goose => <Goose/>
  }
}

// The winner, or else whoever has the turn, outside the map. A draw has only the bread to show.
pub view Portrait(game: Game) {
  role = if game.is_draw() { none } else { some(game.winner() else game.turn) }

  <svg viewBox="-32 -57 68 80" aria-hidden="true" data-portrait={role?.name else "loaf"}>
    if role is some(shown) {
      <Figure role={shown}/>
    } else {
      <g transform="translate(2 -17) scale(2.4)"><Loaf/></g>
    }
  </svg>
}

view Baker() {
  <g stroke="#43302b" stroke-width="1.6" stroke-linejoin="round" stroke-linecap="round">
    <ellipse cy="15" rx="18" ry="5" fill="#0003" stroke="none"/>
    <path d="M-6 6v8h4M6 6v8h4" fill="none" stroke-width="5"/>
    <path d="M-14 7q-4-25 14-26q18 1 14 26z" fill="#3f74b5"/>
    <path d="M-7-13h15l3 21h-21z" fill="#fffaf0"/>
    <path d="M17-3l4-17q4-3 5 2l-3 16zM12-3l-1-12q3-4 6 0l1 12z" fill="#e5a84f"/>
    <path d="M8-4h19l-3 11h-13z" fill="#a9703a"/>
    <circle cy="-25" r="10.5" fill="#f6c9a0"/>
    <path d="M-9-31v-7c-10-4-4-16 4-11c2-7 11-7 13 0c8-3 11 8 1 11v7z" fill="#fff"/>
    <path d="M-1-27v1M6-27v1" stroke-width="2.2"/>
    <path d="M-4-20q4 1 7-2q3 3 7 2" fill="none" stroke-width="2.8"/>
  </g>
}

view Goose() {
  <g stroke="#43302b" stroke-width="1.6" stroke-linejoin="round" stroke-linecap="round">
    <ellipse cy="15" rx="21" ry="5" fill="#0003" stroke="none"/>
    <path d="M-5 4l-2 10h6M4 4l2 10h6" fill="none" stroke="#ee8a1c" stroke-width="3.4"/>
    <path d="M20-42l13 3l-10 2l8 4l-12 1z" fill="#f79a26"/>
    <path
      d="M-27-18q9 5 20 1q9-3 14 0q2-6-1-16c-2-14 15-16 16-5q0 5-6 7q1 7 4 14c5 16-7 24-21 23q-22-1-26-24z"
      fill="#fff"
    />
    <path d="M-16-10q7 12 22 5" fill="none" stroke="#b9b4ad"/>
    <path d="M15-38v.5M12-43l6 2.5" stroke-width="2.2"/>
  </g>
}

pub view Loaf() {
  <g stroke="#7a4a1c" stroke-width="1.4" stroke-linecap="round">
    <path d="M-12 3c0-13 24-13 24 0q0 4-4 4h-16q-4 0-4-4z" fill="#e5a84f"/>
    <path d="M-6 1l2-4M-1 1l2-5M4 1l2-4" stroke="#fff1cf"/>
  </g>
}

// A pale slice with a bite out of it, so that nobody takes it for a loaf.
pub view Crust() {
  <g stroke-linejoin="round" stroke-linecap="round" transform="rotate(-12)">
    <path
      d="M-8 10v-11c-6-4-2-10 8-10h2q-1 5 3 5q-1 5 4 5v11z"
      fill="#fffbe9"
      stroke="#6b3a12"
      stroke-width="2.6"
    />
    <path d="M-3-3h0M3 4h0M-3 5h0" stroke="#c99a52" stroke-width="2"/>
  </g>
}
