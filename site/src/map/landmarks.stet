// The houses, the bakery and the pond. Each stands just north of its corner.
import ../rules/deliveries { is_fed }
import ../rules/game { Game }
import ../rules/grid
import ../rules/village { House, bakery }
import ./figures { Loaf }
import ./layout { position }

const roofs: List<Literal> = ["#cf5643", "#4d86b8", "#e2b13c", "#d9799f", "#3f8f77"]

pub view Landmarks(game: Game) {
  for landmark, corner in game.village.sites key landmark {
    at = position(corner)
    <g
      transform="translate({at.x} {at.y - 52.0})"
      stroke="#43302b"
      stroke-width="1.6"
      stroke-linejoin="round"
      data-site={grid.name(corner)}
    >
      // A garden path shows which corner the landmark belongs to.
      <path d="M0 1v30" stroke="#b7a26c" stroke-width="14"/>
      <path d="M0 1v32" stroke="#f3e4bb" stroke-width="10" stroke-dasharray="7 1.5"/>
      if House.of(landmark) is some(house) {
        <Cottage roof={roofs[house]} has_bread={is_fed(game.fed, house)}/>
      } else if landmark == bakery {
        <Bakery/>
      } else {
        <Pond/>
      }
    </g>
  }
}

view Cottage(roof: Literal, has_bread: Bool) {
  <g class="house" class.fed={has_bread}>
    <ellipse cy="1" rx="27" ry="5" fill="#0002" stroke="none"/>
    <path d="M-17-36v-16h8v16" fill="#b9806a"/>
    <path d="M-21 0v-26h42v26z" fill="#fff6e0"/>
    <path d="M-27-24l10-22h34l10 22z" fill={roof}/>
    <path d="M-20-31h40M-17-38h34" stroke="#0002"/>
    <path d="M-5 0v-12a5 5 0 0 1 10 0v12z" fill={roof}/>
    <path d="M-17-18h8v8h-8zM9-18h8v8h-8z" fill={if has_bread { "#ffd84d" } else { "#a9c7d4" }}/>
    <g transform="translate(27 -49)">
      if has_bread {
        <g class="thanks">
          <circle r="12" fill="#2f7d46" stroke="#fff"/>
          <path
            d="M-6 0l4 5l8-9"
            fill="none"
            stroke="#fff"
            stroke-width="3"
            stroke-linecap="round"
          />
        </g>
      } else {
        <path d="M-14 10a17 17 0 1 1 6 5l-10 3z" fill="#fff"/>
        <Loaf/>
      }
    </g>
  </g>
}

view Bakery() {
  <ellipse cy="1" rx="27" ry="5" fill="#0002" stroke="none"/>
  <path d="M14-58q-6-5 0-9t2-9" fill="none" stroke="#fffc" stroke-width="5" stroke-linecap="round"/>
  <path d="M10-36v-18h8v22" fill="#8b5a46"/>
  <path d="M-22 0v-32l22-20l22 20v32z" fill="#c98a5e"/>
  <path d="M-26-29l26-24l26 24" fill="none" stroke-width="4.5" stroke-linecap="round"/>
  <circle cy="-36" r="4" fill="#ffd84d"/>
  <path d="M-17-18h19v12h-19z" fill="#ffd84d"/>
  <path d="M7 0v-18h10v18z" fill="#6d4534"/>
  <path d="M-22-27h44l3 10h-50z" fill="#fff"/>
  <path d="M-21-22h42" stroke="#cf5643" stroke-width="8.5" stroke-dasharray="6 6"/>
}

view Pond() {
  <path
    class="pond"
    d="M-31-28c0-22 36-24 52-15c18 10 6 26-6 36c-10 8-22 8-31-1q-15-8-15-20z"
    fill="#7cc2dc"
    stroke="#e9e2b8"
    stroke-width="4"
  />
  <path d="M-16-30q4 3 8 0q4 3 8 0M-4-15q4 3 8 0" fill="none" stroke="#fff" stroke-linecap="round"/>
  <ellipse cx="14" cy="-29" rx="6" ry="3.5" fill="#5aa05c" stroke="none"/>
  <path d="M-26-36l-3-18M-21-39v-20" stroke="#4c7a3c" stroke-width="2"/>
  <path d="M-28-50l-1-6M-21-55v-6" stroke="#7a4a1c" stroke-width="4" stroke-linecap="round"/>
}
