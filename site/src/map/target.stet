import ./layout { Point }

// A round button that's laid over a point of the map.
pub view Target(at: Point, children: view(), ...button) {
  <button
    class="plain target"
    style.left="{at.x / layout.width * 100.0}%"
    style.top="{at.y / layout.height * 100.0}%"
    ...
  >
    children()
  </button>
}
