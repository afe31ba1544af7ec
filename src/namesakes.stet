// Tells apart the seats that have the same name.
import unicode

// Two names are the same if this is. It ignores the invisible characters, and then white space at
// either end, and counts any run of it inside as one space.
pub fn compared(name: Str) -> Text {
  unicode.words(unicode.split_where(name, is_invisible).join("")).join(" ")
}

fn is_invisible(c: Char) -> Bool { c is '\u{200b}'..='\u{200d}' | '\u{2060}' | '\u{feff}' }

// The earliest keeps the name, and each later one gets a number, as in "Ann (2)".
pub fn numbered(names: [Text]) -> List<Text> {
  claim result.size == names.size
  claim every seat in 0..names.size { not result[..seat].has(result[seat]) }
  claim every seat, name in names { names[..seat].has(name) or result[seat] == name }

  var shown = List<Text>()
  for seat, name in names {
    invariant shown.size == seat
    invariant every i in 0..seat { not shown[..i].has(shown[i]) }
    invariant every i in 0..seat {
      if names[..i].has(names[i]) { not names.has(shown[i]) } else { shown[i] == names[i] }
    }

    if not names[..seat].has(name) {
      shown.push(name)
      continue
    }

    var number = 2
    while names.has(with_number(name, number)) or shown.has(with_number(name, number)) {
      number += 1
    }

    shown.push(with_number(name, number))
  }

  shown
}

fn with_number(name: Str, number: Int) -> Text { "{name} ({number})" }
