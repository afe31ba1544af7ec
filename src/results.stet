// How a player's finished picnics went.
import fields
import server/backend { User }
import ./account
import ./picnic { Player }
import ./state { Ending, State }

// Players who tie share the higher place.
pub data Outing { key id: Text, title: Text, ended_at: Moment, place: Int, players: Int, fed: Int }

// How often the user finished ahead of someone, level with them and behind them.
pub data Rival { key id: Int, name: Text, ahead: Int = 0, level: Int = 0, behind: Int = 0 }

pub Outing is fields.Fields
pub Rival is fields.Fields

pub data Results { outings: List<Outing>, rivals: List<Rival> }

export query mine(user: User, db: State) -> Results {
  endings = db.own_endings(user.id)
  Results { outings: endings.map(ending => outing(ending)), rivals: rivals(db, endings) }
}

fn outing(ending: Ending) -> Outing {
  fed = ending.scores[ending.seat]
  Outing {
    id: ending.id,
    title: ending.title,
    ended_at: ending.ended_at,
    place: 1 + ending.scores.count(score => score > fed),
    players: ending.scores.size,
    fed,
  }
}

fn rivals(db: State, endings: [Ending]) -> List<Rival> {
  var found = Map<Player, Rival>()
  for ending in endings {
    for seat, player in ending.players {
      if seat == ending.seat { continue }
      name: Text = match player {
        :person(user_id) => account.name_of(db, user_id)
        :computer(called) => "{called} (computer)"
      }

      newcomer = Rival { id: found.size, name }
      edit rival = found.get_or_insert(player, newcomer)
      lead = ending.scores[ending.seat] - ending.scores[seat]
      if lead > 0 {
        rival.ahead += 1
      } else if lead == 0 {
        rival.level += 1
      } else {
        rival.behind += 1
      }
    }
  }

  found.values()
}
