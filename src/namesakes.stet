// Tells apart the seats that have the same name.
import unicode

// Two names are the same if this is. It ignores the invisible characters, and then white space at
// either end, and counts any run of it inside as one space.
pub fn compared(name: Str) -> Text {
  unicode.words(unicode.split_where(name, is_invisible).join("")).join(" ")
}

// A name as it's shown, so that nothing stray comes between it and its number or its "'s".
// Invisible characters stay inside a word, where they may join an emoji or shape its letters.
pub fn tidied(name: Str) -> Text {
  unicode
    .split_where(name, c => c.is_space())
    .map(word => unicode.trim_where(word, is_invisible))
    .filter(word => not word.is_empty())
    .join(" ")
}

fn is_invisible(c: Char) -> Bool { c is '\u{200b}'..='\u{200d}' | '\u{2060}' | '\u{feff}' }

// The earliest keeps the name, and each later one gets a number, as in "Ann (2)".
pub fn numbered(names: [Text]) -> List<Text> {
  claim result.size == names.size
  claim every seat in 0..names.size {
    every earlier in 0..seat { compared(result[earlier]) != compared(result[seat]) }
  }

  claim every seat, name in names {
    result[seat] == name or any earlier in 0..seat { compared(names[earlier]) == compared(name) }
  }

  given = names.map(compared)
  var shown = List<Text>(), taken = List<Text>()
  for seat, name in names {
    invariant shown.size == seat and taken.size == seat
    invariant every i in 0..seat {
      taken[i] == compared(shown[i]) and not taken[..i].has(taken[i])
    }

    invariant every i in 0..seat {
      if given[..i].has(given[i]) { not given.has(taken[i]) } else { shown[i] == names[i] }
    }

    is_repeat = given[..seat].has(given[seat])
    choice = if is_repeat { with_lowest_free_number(name, given, taken) } else { copy name }
    taken.push(compared(choice))
    shown.push(choice)
  }

  shown
}

// The name with the lowest number, from 2, that's neither one that a seat was given nor one that an
// earlier seat has taken. Both lists are of compared names.
fn with_lowest_free_number(name: Str, given: [Text], taken: [Text]) -> Text {
  claim not given.has(compared(result)) and not taken.has(compared(result))

  var number = 2
  loop {
    choice: Text = "{name} ({number})"
    if not given.has(compared(choice)) and not taken.has(compared(choice)) { return choice }
    number += 1
  }
}
