// The whole picture of a game. Its children are laid over it, for the person to press.
import ../rules/game { Game, Role }
import ../rules/grid { Corner }
import ../rules/traps { shading }
import ./figures { Crust, Figure }
import ./landmarks { Landmarks }
import ./layout { position }
import ./scenery { Scenery }
import ./streets { Gates, Guides, Streets }

pub view Board(game: Game, shows_guides: Bool = false, children: view()) {
  // The shading is derived from the very game that's drawn, so the two can't fall out of step.
  live turns_to_catch = shading(game)

  <div class="board" tabindex="-1">
    <svg
      viewBox="0 0 {layout.width} {layout.height}"
      role="img"
      aria-label={describe(game, @turns_to_catch)}
    >
      <Scenery village={game.village}/>
      if shows_guides { <Guides/> }
      <Streets village={game.village}/>
      <Traps turns_to_catch={@turns_to_catch} baker={game.baker}/>
      <Landmarks game={game}/>
      <Gates village={game.village}/>
      if game.crust_corner() is some(corner) { <TossedCrust corner={corner}/> }
      <Piece role={:baker} corner={game.baker} rival={game.goose}/>
      <Piece role={:goose} corner={game.goose} rival={game.baker}/>
    </svg>
    children()
  </div>
}

fn describe(game: Game, turns_to_catch: [Int?]) -> Text {
  names = grid.all_corners.filter(corner => turns_to_catch[corner] is not none).map(grid.name)
  listed = if names.is_empty() { "none" } else { names.join(", ") }
  crust = game.crust_corner().map(corner => " The crust is at {grid.name(corner)}.") else ""
  "The baker is at {grid.name(game.baker)} and the goose at {grid.name(game.goose)}.{crust} Traps: {listed}."
}

view Traps(turns_to_catch: [Int?], baker: Corner) {
  for corner in grid.all_corners {
    turns = turns_to_catch[corner] else continue
    at = position(corner)
    <g transform="translate({at.x} {at.y})" data-trap={grid.name(corner)}>
      <Trap turns={turns} is_occupied={corner == baker}/>
    </g>
  }
}

// The number moves aside when the baker would hide it.
pub view Trap(turns: Int, is_occupied: Bool = false) {
  <g class="trap">
    <circle r="36" fill="#5b2a7a" opacity="0.3"/>
    <circle r="23" fill="#5b2a7a" opacity="0.55"/>
    <g class="count" class.aside={is_occupied}>
      <circle r="14" fill="#5b2a7a"/>
      <text y="7">"{turns}"</text>
    </g>
  </g>
}

// It lies at the edge of its corner, clear of a trap's number and of whoever stands there.
view TossedCrust(corner: Corner) {
  at = position(corner)

  <g transform="translate({at.x + 35.0} {at.y + 14.0}) scale(1.5)" data-crust={grid.name(corner)}>
    <g class="crust"><Crust/></g>
  </g>
}

// The goose faces the baker, and he faces away. After a catch, they share a corner side by side.
view Piece(role: Role, corner: Corner, rival: Corner) {
  at = position(corner)
  faces_left = corner != rival and (position(rival).x < at.x) == (role == :goose)

  <g
    class="piece"
    class.together={corner == rival}
    style.translate="{at.x}px {at.y}px"
    data-role={role.name}
    data-at={grid.name(corner)}
  >
    <g class="facing" class.left={faces_left}>
      <g class="hop" key={corner}>
        <Figure role={role}/>
      </g>
    </g>
  </g>
}
