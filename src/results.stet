// How a player's finished picnics went.
import fields
import server/backend { User }
import ./guests
import ./picnic { Player }
import ./state { Seated, State }

// Players who tie share the higher place.
pub data Outing { key id: Text, title: Text, ended_at: Moment, place: Int, players: Int, fed: Int }

// How often the user finished ahead of someone, level with them and behind them.
pub data Rival { key id: Int, name: Text, ahead: Int = 0, level: Int = 0, behind: Int = 0 }

pub Outing is fields.Fields
pub Rival is fields.Fields

pub data Results { outings: List<Outing>, rivals: List<Rival> }

export query mine(user: User, db: State) -> Results {
  picnics = db.own_picnics(user.id)
  Results { outings: picnics.filter_map(seated => outing(seated)), rivals: rivals(db, picnics) }
}

fn outing(seated: Seated) -> Outing? {
  :finished(scores) = seated.picnic.stage else return none
  fed = scores[seated.seat]
  Outing {
    id: seated.id,
    title: seated.picnic.title,
    ended_at: seated.picnic.changed_at,
    place: 1 + scores.count(score => score > fed),
    players: scores.size,
    fed,
  }
}

fn rivals(db: State, picnics: [Seated]) -> List<Rival> {
  var found = Map<Player, Rival>()
  for seated in picnics {
    :finished(scores) = seated.picnic.stage else continue
    for guest in guests.list(db, seated.picnic) {
      if guest.seat == seated.seat { continue }
      name: Text = if guest.is_computer { "{guest.name} (computer)" } else { guest.name }
      newcomer = Rival { id: found.size, name }
      edit rival = found.get_or_insert(seated.picnic.players[guest.seat], newcomer)
      lead = scores[seated.seat] - scores[guest.seat]
      if lead > 0 {
        rival.ahead += 1
      } else if lead == 0 {
        rival.level += 1
      } else {
        rival.behind += 1
      }
    }
  }

  found.values()
}
