// The village's name, and the ways to share it or leave it.
import icons { Icon }
import ./places

pub view Signpost() {
  <div class="row signpost">
    <h2><Icon name={icons.signpost}/>{places.name}</h2>
    <button class="ghost" on.click={places.copy_link()}>
      <Icon name={icons.link}/>"Copy link"
    </button>
    <button aria-busy={places.find_new_village.running} on.click={places.find_new_village()}>
      <Icon name={icons.dices}/>"New village"
    </button>
  </div>
}
