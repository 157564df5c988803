// A village written as a short text, to keep in the browser or send in a link.
import ./grid { Corner, all_lanes }
import ./village { Street, Village, landmark_count }

// Each of these is safe in an address. One stands for a landmark's corner, or for three streets.
const alphabet = "ABCDEFGHIJKLMNOPQRSTUVWXYZabcdefghijklmnopqrstuvwxyz0123456789-_"
const streets_per_letter = 3

pub fn encode(village: Village) -> Text {
  var digits = village.sites.map(corner => Int(corner))
  for lanes in all_lanes.chunks(streets_per_letter) {
    var digit = 0
    for lane in reverse lanes { digit = digit * Street.all.size + Int(village.street(lane)) }
    digits.push(digit)
  }

  digits.map(digit => alphabet[digit..digit + 1]).join("")
}

// Returns none unless the text is a whole village.
pub fn decode(code: Str) -> Village? {
  if code.size != landmark_count + all_lanes.size / streets_per_letter { return none }
  digits = code.bytes.filter_map(letter => alphabet.find(letter))
  if digits.size != code.size { return none }

  var village = try Village.on_grass(digits[..landmark_count].filter_map(digit => Corner.of(digit)))
  for at, lanes in all_lanes.chunks(streets_per_letter) {
    var digit: Int = digits[landmark_count + at]
    for lane in lanes {
      village.set_street(lane, Street.all[digit % Street.all.size])
      digit /= Street.all.size
    }
  }

  village
}

const first_names = ["Little", "Nether", "Upper", "Great", "Old", "Long", "Much"]

const stems = [
  "Crumb", "Gander", "Waddle", "Barley", "Feather", "Puddle", "Honk", "Crust", "Nettle", "Quill",
  "Bramble",
]

const endings = ["ford", "wick", "bury", "combe", "thorpe"]

// The name comes from the map, so a friend who opens the link sees the same one.
pub fn place_name(village: Village) -> Text {
  var hash = 0
  for letter in encode(village).bytes { hash = (hash * 31 + letter) % 1_000_003 }
  "{first_names[hash % first_names.size]} {stems[hash % stems.size]}{endings[hash % endings.size]}"
}
