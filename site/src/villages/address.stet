// The page's address holds the whole map, so a reload or a link keeps it.
import browser
import router
import ../rules/postcode
import ../rules/village { Village }

// This one was picked from generated villages. It's fixed so that the first screen needs no search.
const first_village =
  postcode.decode("MVafXHDRBUFWRhVFSUQFFUVYAkQUkREU") else panic("it's a whole village")

// The village that the page's address stands for.
pub fn linked_village() -> Village {
  postcode.decode(router.query("village") else return first_village) else first_village
}

pub fn is_damaged() -> Bool {
  router.query("village") is some(code) and postcode.decode(code) is none
}

// This needs no pause, since the router keeps within the browsers' limits on changes of address.
pub fn update(village: Village) {
  if village != linked_village() { router.replace("?village={postcode.encode(village)}") }
}

pub fn link_to(village: Village) -> Text {
  "{window.origin}{window.location.pathname}?village={postcode.encode(village)}"
}
