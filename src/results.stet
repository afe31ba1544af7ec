// How a player's finished picnics went.
import calls
import fields
import server/backend { Tx, User }
import ../share/standings { Standing }
import ./account
import ./namesakes
import ./picnic { Player }
import ./state { Ending, State }

// Players who tie share the higher place. `fed` is the total, and `best` the best single game.
pub data Outing {
  key id: Text,
  title: Text,
  is_match: Bool,
  ended_at: Moment,
  place: Int,
  players: Int,
  fed: Int,
  best: Int,
}

// How often the user finished ahead of someone, level with them and behind them.
pub data Rival { key id: Int, name: Text, ahead: Int = 0, level: Int = 0, behind: Int = 0 }

pub Outing is fields.Fields
pub Rival is fields.Fields

pub data Results { outings: List<Outing>, rivals: List<Rival> }

export query mine(user: User, db: State) -> Results {
  // A total is the sum of the user's own saved scores.
  claim if succeeds {
    every line in result.outings {
      db.saved_picnic(line.id) is some(saved)
        and saved.seat_of(user.id) is some(seat)
        and line.fed == saved.final_scores().sum(scores => scores[seat])
    }
  }

  claim if succeeds {
    every line in result.outings { not db.has_removed(user.id, line.id) }
  }

  // Nobody has met a rival more often than they've played.
  claim if succeeds {
    every rival in result.rivals {
      rival.ahead + rival.level + rival.behind <= result.outings.size
    }
  }

  endings = db.own_endings(user.id)
  Results { outings: endings.map(ending => outing(ending)), rivals: rivals(db, endings).values() }
}

// Takes a picnic out of the caller's own Results. If it's out already, they have what they asked
// for, so that's no error.
export mutation remove(edit db: State, edit tx: Tx, id: Text) {
  claim succeeds
    == ((old db).has_seat(tx.user_id, id)
      and (old db).saved_picnic(id)?.stage is some(:finished(_)))
  claim if succeeds { db.has_removed(tx.user_id, id) }
  claim if fails or (old db).has_removed(tx.user_id, id) {
    identical(db.saved_picnic(id), (old db).saved_picnic(id))
  }

  claim db.changes_only(old db, id)

  if db.has_removed(tx.user_id, id) { return }
  seated = db.seated(tx.user_id, id)
  if seated.picnic.stage is not :finished(_) { fail calls.invalid("Finish this picnic first.") }
  db.remove_from_results(tx, seated)
}

fn final_table(ending: Ending) -> List<Standing> {
  standings.tally(ending.players.size, ending.games, ending.games.size)
}

fn outing(ending: Ending) -> Outing {
  claim result.fed == ending.games.sum(scores => scores[ending.seat])

  final = final_table(ending)
  Outing {
    id: ending.id,
    title: ending.title,
    is_match: ending.is_match,
    ended_at: ending.ended_at,
    place: standings.places(final)[ending.seat],
    players: ending.players.size,
    fed: final[ending.seat].total,
    best: ending.games.map(scores => scores[ending.seat]).max() else panic("it had a game"),
  }
}

// Says which line of Rivals is meant. Stand-ins may have the same name, so a picnic's first goes on
// that name's first line, and its second on the second.
data Line { player: Player, earlier_namesakes: Int }

// The other players' seats, by line. So no line has two of them.
fn rival_seats(ending: Ending) -> Map<Line, Int> {
  players = ending.players.map(player => match player {
    :person(_) => player
    :computer(name) => Player.computer(namesakes.compared(name))
  })

  var seats = Map<Line, Int>()
  for seat, player in players {
    if seat == ending.seat { continue }
    seats[Line { player, earlier_namesakes: players[..seat].count(it => it == player) }] = seat
  }

  seats
}

fn rivals(db: State, endings: [Ending]) -> Map<Line, Rival> {
  // Each picnic counts once on each of its lines, and on no other.
  claim every line: Line {
    times_counted(result, line) == endings.count(ending => rival_seats(ending).has(line))
  }

  var found = Map<Line, Rival>()
  for done, ending in endings {
    invariant every line: Line {
      times_counted(found, line) == endings[..done].count(it => rival_seats(it).has(line))
    }

    count_picnic(edit found, db, ending)
  }

  found
}

fn count_picnic(edit found: Map<Line, Rival>, db: State, ending: Ending) {
  claim every line: Line {
    times_counted(found, line)
      == times_counted(old found, line) + if rival_seats(ending).has(line) { 1 } else { 0 }
  }

  places = standings.places(final_table(ending))
  seats = rival_seats(ending)
  for line, seat in seats {
    invariant every other: Line {
      times_counted(found, other)
        == times_counted(old found, other)
          + if seats.has(other) and not _rest.has(other) { 1 } else { 0 }
    }

    newcomer = Rival { id: found.size, name: rival_name(db, ending.players[seat]) }
    edit rival = found.get_or_insert(line, newcomer)
    rival.add_result(places[ending.seat], places[seat])
  }
}

fn rival_name(db: State, player: Player) -> Text {
  match player {
    :person(user_id) => account.name_of(db, user_id)
    :computer(name) => "{name} (computer)"
  }
}

// Counts one picnic against this rival. The lower place is the better.
fn Rival.add_result(edit self, own_place: Int, their_place: Int) {
  if own_place < their_place {
    @ahead += 1
  } else if own_place == their_place {
    @level += 1
  } else {
    @behind += 1
  }
}

spec fn times_counted(found: Map<Line, Rival>, line: Line) -> Int {
  if found.get(line) is some(rival) { rival.ahead + rival.level + rival.behind } else { 0 }
}
