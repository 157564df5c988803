import ./layout { Point }

// A round button that's laid over a point of the map.
pub view Target(at: Point, children: view(), ...button) {
  <button
    class="plain target"
    style.left="{at.percent_across()}%"
    style.top="{at.percent_down()}%"
    ...
  >
    children()
  </button>
}
