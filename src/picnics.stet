// What players see of their picnics.
import server/backend { User }
import ../share/county { County }
import ../share/game { Move }
import ./guests { Guest, Welcome }
import ./hosting
import ./picnic { Player, Stage }
import ./seat_names
import ./state { Seated, State }

// What the page needs to replay one game of a picnic.
pub data Replay { county: County, moves: List<Move> }

// `county` and `moves` are those of the latest game.
pub data Details {
  key id: Text,
  title: Text,
  invitation: Text,
  county: County,
  guests: List<Guest>,
  is_match: Bool,
  stage: Stage,
  moves: List<Move>,
  game_index: Size,  // Which game that is, counting from 0. It's also the seat that leads it.
  earlier_games: List<Replay>,  // The first screen doesn't look back, so it isn't sent these.
  final_scores: List<List<Int>>,  // For each game that's over.
  final_names: List<List<Text>>,  // Who played each of those.
  my_seat: Int,
  is_host: Bool,
  rematch: Welcome?,
  changed_at: Moment,  // For "Last change" on the first screen.
}

fn Details.new(user: User, db: State, seated: Seated) -> Details {
  picnic = seated.picnic
  Details {
    id: seated.id,
    title: picnic.title,
    invitation: picnic.invitation,
    county: picnic.county,
    guests: guests.list(db, picnic, user.id),
    is_match: picnic.is_match,
    stage: picnic.stage,
    moves: picnic.moves,
    game_index: picnic.game_index(),
    earlier_games: [],
    final_scores: picnic.final_scores(),
    final_names: picnic.games_over().map(past => seat_names.in_past_game(db, picnic, past.players)),
    my_seat: seated.seat,
    is_host: seated.is_host,
    rematch: db.rematch(seated).map(((id, next)) => hosting.rematch_welcome(user.id, id, next)),
    changed_at: picnic.changed_at,
  }
}

export query one(user: User, db: State, id: Text) -> Details {
  claim succeeds == db.may_open(user.id, id)

  // The page works out the position from these.
  claim if succeeds {
    db.saved_picnic(id) is some(saved)
      and identical(result.county, saved.county)
      and result.moves == saved.moves
      and result.is_match == saved.is_match
      and result.game_index == saved.game_index()
      and result.stage == saved.stage
      and result.guests.size == saved.players.size
      and saved.players.get(result.my_seat) == Player.person(user.id)
  }

  claim if succeeds {
    db.saved_picnic(id) is some(saved)
      and result.final_scores == saved.games_over().map(past => past.scores)
      and result.earlier_games.size == saved.earlier_games.size
      and every i, past in saved.earlier_games {
        identical(result.earlier_games[i].county, past.county)
          and result.earlier_games[i].moves == past.moves
      }
  }

  claim if succeeds { guests.names_differ(result.guests) }
  claim if succeeds {
    db.saved_picnic(id) is some(saved) and guests.keeps_ids_private(result.guests, saved, user.id)
  }

  seated = db.seated(user.id, id)
  earlier_games =
    seated.picnic.earlier_games.map(past => Replay { county: past.county, moves: past.moves })
  Details { ..Details(user, db, seated), earlier_games }
}

const recent_results = 3

// The user's unfinished picnics, and then the last few finished ones that remain.
export query mine(user: User, db: State) -> List<Details> {
  claim if succeeds {
    every shown in result {
      db.may_open(user.id, shown.id) and guests.names_differ(shown.guests)
    }
  }

  claim if succeeds {
    every shown in result {
      db.saved_picnic(shown.id) is some(saved)
        and guests.keeps_ids_private(shown.guests, saved, user.id)
    }
  }

  db.own_picnics(user.id, recent_results).map(seated => Details(user, db, seated))
}
