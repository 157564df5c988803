import ./map/board { Board }
import ./rules/game { Game }
import ./rules/postcode

const first_village =
  postcode.decode("MVafXHDRBUFWRhVFSUQFFUVYAkQUkREU") else panic("it's a whole village")

view Page() {
  <main class="flow"><Board game={Game(first_village)}></Board></main>
}
