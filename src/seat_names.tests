// These cover namesakes.stet too.
import test_tabs { css }
import server/backend
import server/saved_state
import server/scenarios { becomes_true, wait }
import ../share/game { at }
import ./account { ann_and, joined }
import ./guests
import ./helpers/counties { test_county }
import ./helpers/parties { gather }
import ./hosting
import ./main { play }
import ./picnics
import ./talk
import ./turns

with scenarios

// ## Which names count as the same

fn as_shown(names: [Text]) -> List<Text> { namesakes.numbered(names.map(namesakes.tidied)) }

test "an invisible character is ignored even inside a word, and isn't taken for a space" {
  unseen = each("\u{200b}", "\u{200c}", "\u{200d}", "\u{2060}", "\u{feff}")
  names: List<Text> = ["MaryAnn", "Mary{unseen}Ann", "Mary Ann", "Mary {unseen} Ann"]
  expect as_shown(names) == ["MaryAnn", "Mary{unseen}Ann (2)", "Mary Ann", "Mary Ann (2)"]
}

test "nothing more is ignored" {
  // These have a Cyrillic A, a soft hyphen and the neighbors of the characters that are ignored.
  names: List<Text> = [
    "Ann",
    "ann",
    "A nn",
    "\u{410}nn",
    "An\u{ad}n",
    "Ann\u{200e}",
    "Ann\u{2061}",
    "Zo\u{eb}",
    "Zoe\u{308}",
  ]
  expect as_shown(names) == names
}

test "names that have nothing to see are numbered too" {
  expect as_shown(["\u{200b}", "\u{a0}", "(2)"]) == ["", " (3)", "(2)"]
}

// ## Random names, against the rule for numbering them

// These can clash with each other, and with the numbered names that they lead to.
table Alias     | text: Str {
  ann           | "Ann"
  lower_case    | "ann"
  second        | "Ann (2)"
  third         | "Ann (3)"
  second_second | "Ann (2) (2)"
}

// None of these makes a name another one.
table Blank       | text: Str {
  space           | " "
  tab             | "\t"
  no_break        | "\u{a0}"
  narrow_no_break | "\u{202f}"
  wide            | "\u{3000}"
  zero_width      | "\u{200b}"
  non_joiner      | "\u{200c}"
  joiner          | "\u{200d}"
  word_joiner     | "\u{2060}"
  byte_order_mark | "\u{feff}"
}

type Blanks = List<Blank> where it.size <= 3

data Sitter { alias: Alias, is_computer: Bool, before: Blanks, between: Blanks, after: Blanks }

fn Sitter.typed_name(self) -> Text {
  [before, between, after] =
    [@before, @between, @after].map(blanks => blanks.map(it => it.text).join("")) else never
  "{before}{@alias.text.replace(" ", "{between} ")}{after}"
}

type Sitters = List<Sitter> where it.size <= 5

test "each seat has its own name, or the lowest number that nobody has, in the chat too" (
  sitters: Sitters,
) {
  var db = state.empty_state(), host = saved_state.fake_tx("ann", Moment.epoch())
  db.names.put("ann", "Ann")
  id = hosting.create(edit db, edit host, test_county(), "Lunch")
  var picnic = db.hosted("ann", id), given: List<Text> = ["Ann"]
  for number, sitter in sitters {
    (user_id, name): (Text, Text) = ("{number}", sitter.typed_name())
    db.names.put(user_id, name)
    picnic.players.push(if sitter.is_computer { :computer(name) } else { :person(user_id) })
    given.push(sitter.alias.text)
  }

  db.stamp_and_save(host, id, picnic)
  shown = picnics.one(backend.fake_user("ann"), db, id).guests.map(guest => guest.name)
  expect shown.size == given.size
  for seat, name in given {
    numbered = List.filled_by(10, i => Text("{name} ({i + 2})"))
    lowest_free = numbered.first_where(it => not given.has(it) and not shown[..seat].has(it))
    expect some(shown[seat]) == if given[..seat].has(name) { lowest_free } else { some(name) }

    :person(user_id) = picnic.players[seat] else continue
    var after = copy db, speaker = saved_state.fake_tx(user_id, Moment.epoch())
    talk.say(edit after, edit speaker, id, "Hello")
    expect talk.recent(backend.fake_user("ann"), after, id).map(line => line.speaker)
      == [shown[seat]]
  }
}

// ## At a picnic

test "namesakes are numbered wherever the picnic or its invitation names them" with test_tabs {
  play(() => {
    party = gather(ann_and(["Ann", "Ann (2)", "Ann"]))
    cy = joined("Cy").open_tab("/invitations/{party.details().invitation}")
    expect cy.texts(css(".name")) == ["Ann", "Ann (3)", "Ann (2)", "Ann (4)"]

    ann = party.open_tab(0)
    expect ann.texts(css(".name")) == ["Ann (you)", "Ann (3)", "Ann (2)", "Ann (4)"]
    expect ann.is_visible("Remove Ann (4)")
    ann.click("Start the picnic")
    party.host().send(Server.turns.make_move(party.id, 0, :place(at(6, 6), :pie)))
    wait(2s)
    expect ann.texts(css(".name")) == ["Ann (you)", "Ann (3)", "Ann (2)", "Ann (4)"]
    expect ann.is_visible("Ann (3) is setting a dish")
    ann.visit("/")
    expect ann.is_visible("Ann, Ann (3), Ann (2) and Ann (4)")
  })
}

test "a stray space or an invisible character doesn't get round the numbering" with test_tabs {
  play(() => {
    (names, expected): (List<Str>, List<Text>) = each(
      (
        ["Ann ", " Ann", "Ann\u{200b}", "Ann (2) ", "ann"],
        ["Ann", "Ann (3)", "Ann (4)", "Ann (5)", "Ann (2)", "ann"],
      ),
      (["Mary Ann", "Mary  Ann"], ["Ann", "Mary Ann", "Mary Ann (2)"]),
    )
    party = gather(ann_and(names))
    for player in party.people { player.send(Server.talk.say(party.id, "Hello")) }
    tab = party.open_tab(0)
    expect tab.texts(css(".name")) == ["Ann (you)"] + expected[1..]
    expect tab.texts(css(".lines b")) == expected
  })
}

test "a stray space doesn't get a stand-in round the numbering" {
  play(() => {
    party = gather(ann_and(["Bo", "Bo "])).started()
    bos = party.people[1..]
    bos[1].send(Server.talk.say(party.id, "Goodbye"))
    for bo in bos { bo.send(Server.guests.leave(party.id)) }
    expect party.details().guests.map(guest => guest.name)
      == ["Ann", "Bo's stand-in", "Bo's stand-in (2)"]
    expect party.host().send(Server.talk.recent(party.id)).map(line => line.speaker)
      == ["Bo (left)"]
  })
}

test "computer guests and stand-ins are numbered like anyone else" {
  play(() => {
    party = gather(ann_and(["Aunt Mabel", "Bo", "Bo"]), computers: 1).started()
    for bo in party.people[2..] { bo.send(Server.guests.leave(party.id)) }
    expect party.details().guests.map(guest => guest.name)
      == ["Ann", "Aunt Mabel", "Bo's stand-in", "Bo's stand-in (2)", "Aunt Mabel (2)"]
  })
}

test "a long name's number isn't cut off" with test_tabs {
  play(() => {
    long_name = "Bartholomew".repeat(9)
    tab = gather(ann_and([long_name, long_name])).host().open_tab("/")
    tab.resize(360, 740)
    tab.click("Sunday lunch")
    second = css(".seats li:last-child .name")
    expect tab.texts(second) == ["{long_name} (2)"] and not tab.overflows_horizontally(second)
    expect not tab.overflows_horizontally(css("html"))
  })
}

test "a guest can't pass for the host by having her name, even after leaving" with test_tabs {
  play(() => {
    party = gather(ann_and(["Ann"]))
    party.guest().send(Server.talk.say(party.id, "hello"))
    tab = party.open_tab(0)
    expect tab.texts(css(".lines p")) == ["Ann (2): hello"]
    party.guest().send(Server.guests.leave(party.id))
    expect becomes_true(2s, () => tab.texts(css(".lines p")) == ["Ann (left): hello"])
  })
}
