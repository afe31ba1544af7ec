// What the page calls squares, villages and groups of people.
import ../../share/grid { Square }
import ../../share/county

pub fn column_name(x: Int) -> Text {
  letters = "ABCDEFGHIJKLMNOPQRSTUVWXYZ"
  letters[x % 26..x % 26 + 1].repeat(x / 26 + 1)
}

pub fn square_name(square: Square) -> Text { "{column_name(square.x)}{square.y + 1}" }

const village_prefixes: List<Text> = [
  "Little", "Great", "Upper", "Nether", "Much", "Long", "Old", "Chipping", "Market",
]

const village_roots: List<Text> = [
  "Crum", "Nib", "Munch", "Peck", "Pickle", "Butter", "Scoff", "Tuck", "Kettle", "Gob", "Spoon",
]

const village_endings: List<Text> = ["ley", "ham", "ford", "wick", "bury", "ton", "worth", "field"]

// A village is named after its square, so names needn't be saved. The multiplier shuffles them. It
// shares no factor with the number of names, so no two squares get the same one.
pub fn village_name(square: Square) -> Text {
  number = (square.y * county.CountySize.large.side + square.x) * 355
  prefix = village_prefixes[number % village_prefixes.size]
  "{prefix} {village_roots[number % village_roots.size]}{village_endings[number % village_endings.size]}"
}

// Gives "Ann", "Ann and Bo" or "Ann, Bo and Cy".
pub fn listed(names: [Text]) -> Text {
  if names.size < 2 { return names.join("") }
  "{names[..names.size - 1].join(", ")} and {names[names.size - 1]}"
}

// Gives "Ann wins" or "Ann and Bo share the win". With a prize, it gives "Ann wins game 2" or
// "Ann and Bo share the win in game 2".
pub fn victory(winners: [Text], prize: Str? = none) -> Text {
  ending: Text = match (winners.size, prize) {
    (1, none) => "wins"
    (1, some(what)) => "wins {what}"
    (_, none) => "share the win"
    (_, some(what)) => "share the win in {what}"
  }

  "{listed(winners)} {ending}"
}

// Gives "Ann is first, with 2" or "Ann and Bo share first place, with 1".
pub fn first_place(leaders: [Text], total: Int) -> Text {
  "{listed(leaders)} {if leaders.size == 1 { "is first" } else { "share first place" }}, with {total}"
}

// Gives "Ann +2, Cy +1", from each seat's name and gain.
pub fn points_won(names: [Text], gains: [Int]) -> Text {
  var parts = List<Text>()
  for seat, gain in gains {
    if gain > 0 { parts.push("{names[seat]} +{gain}") }
  }

  if parts.is_empty() { "Nobody scores" } else { parts.join(", ") }
}
