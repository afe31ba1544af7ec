// Who may see and do what. The picnics are private to State, so queries and mutations have to get
// them from these functions, and don't test the user themselves.
part of state

// A picnic at which the caller has a seat. Only this module can make one.
pub check Seated {
  pub readonly id: Text,
  pub readonly picnic: Picnic,
  pub readonly seat: Int,
  pub readonly is_host: Bool,
}

// For claims, which can't show it to anyone.
pub spec fn State.saved_picnic(self, id: Str) -> Picnic? { @picnics.row(id) }

pub spec fn State.has_seat(self, user_id: Str, id: Str) -> Bool {
  @picnics.row(id) is some(saved) and saved.players.has(:person(user_id))
}

pub fn State.has_removed(self, user_id: Str, id: Str) -> Bool {
  claim result == (@picnics.row(id) is some(saved) and saved.is_removed_by(user_id))

  @picnics.get(id) is some(picnic) and picnic.is_removed_by(user_id)
}

pub spec fn State.may_open(self, user_id: Str, id: Str) -> Bool {
  @has_seat(user_id, id) and not @has_removed(user_id, id)
}

// The picnic with this id, if the user is its host.
pub spec fn State.saved_for_host(self, user_id: Str, id: Str) -> Picnic? {
  saved = try @picnics.row(id)
  if saved.host_id == user_id and @has_seat(user_id, id) { saved } else { none }
}

// Whether every picnic apart from this one is as it was.
pub spec fn State.changes_only(self, before: State, id: Str) -> Bool {
  @picnics.differs_only_at(before.picnics, id)
}

// A stranger gets the same answer whether or not the picnic exists. So does a player who has
// removed it.
pub fn State.seated(self, user_id: Str, id: Str) -> Seated {
  claim succeeds == @may_open(user_id, id)
  claim if succeeds {
    result.id == id and identical(@picnics.row(id), some(result.picnic))
  }

  claim if succeeds {
    @picnics.row(id) is some(saved) and saved.players.get(result.seat) == Player.person(user_id)
  }

  if @picnics.get(id) is some(picnic)
      and picnic.seat_of(user_id) is some(seat)
      and not picnic.is_removed_by(user_id) {
    return Seated { id, picnic, seat, is_host: picnic.host_id == user_id }
  }

  fail calls.not_found("This picnic has been called off, or you don't have a seat at it.")
}

pub fn State.hosted(self, user_id: Str, id: Str) -> Picnic {
  seated = @seated(user_id, id)
  if not seated.is_host { fail calls.forbidden("Only the host can do that.") }
  seated.picnic
}

// A picnic that the user hosts, and hasn't started yet.
pub fn State.being_arranged(self, user_id: Str, id: Str) -> Picnic {
  picnic = @hosted(user_id, id)
  if picnic.stage is not :gathering { fail calls.invalid("This picnic has already started.") }
  picnic
}

// The host needs the guests' account ids to say whom to remove, and nobody else needs them.
pub fn may_see_account_ids(user_id: Str, picnic: Picnic) -> Bool {
  picnic.host_id == user_id and picnic.stage is :gathering
}

pub fn State.hosting_count(self, user_id: Str) -> Int {
  @picnics.count_by(it => it.hosting, user_id)
}

// How many picnics that the user hosted have finished in the last 24 hours, where a match counts as
// its number of games.
pub fn State.hosted_in_last_day(self, user_id: Str, now: Moment) -> Int {
  @picnics
    .all_by(it => it.hosted)
    .under(user_id)
    .after((user_id, now - 24h, Int.max_value()))
    .count()
}

// The user's unfinished picnics, and then this many that have finished. Each group starts with the
// one that changed last.
pub fn State.own_picnics(self, user_id: Str, finished_count: Size) -> List<Seated> {
  claim if succeeds {
    every own in result {
      @may_open(user_id, own.id) and identical(@picnics.row(own.id), some(own.picnic))
    }
  }

  unfinished = @picnics.all_with_key(it => it.unfinished, user_id).keys()
  finished =
    @picnics.all_by(it => it.finished).under(user_id).reversed().limit(finished_count).keys()
  (unfinished + finished)
    .map(id => @seated(user_id, id))
    .sorted_by(seated => (seated.picnic.stage is not :finished(_), seated.picnic.changed_at))
    .reversed()
}

// How a picnic ended. It leaves out the county and the moves, as a player may have thousands.
pub data Ending {
  id: Text,
  title: Text,
  ended_at: Moment,
  players: List<Player>,
  is_match: Bool,
  games: List<List<Int>>,  // The seats' scores in each.
  seat: Int,
}

// One for each picnic that the user has finished and hasn't removed, starting with the latest.
pub fn State.own_endings(self, user_id: Str) -> List<Ending> {
  claim every ending in result {
    @picnics.row(ending.id) is some(saved)
      and saved.seat_of(user_id) == ending.seat
      and not saved.is_removed_by(user_id)
      and saved.final_scores() == ending.games
  }

  @picnics.all_by(it => it.finished).under(user_id).reversed().map(row => {
    picnic = row.value()
    (some(ended_at), some(seat)) = (picnic.finished_at(), picnic.seat_of(user_id))
      else panic("the index has only the user's finished picnics")
    if picnic.is_removed_by(user_id) { panic("the index leaves out what the user has removed") }
    Ending {
      id: row.key(),
      title: picnic.title,
      ended_at,
      players: picnic.players,
      is_match: picnic.is_match,
      games: picnic.final_scores(),
      seat,
    }
  })
}

// The picnic that an invitation is to, and its id.
pub fn State.invited_to(self, code: Str) -> (Text, Picnic) {
  claim if succeeds {
    identical(@picnics.row(result.0), some(result.1)) and result.1.invitation == code
  }

  @picnics.find(it => it.invitation, code)
    else fail calls.not_found("This invitation no longer works. Ask the host for a new one.")
}

// This picnic's rematch and its id, if it has one. The caller counts as invited to it, unless it
// has a new link.
pub fn State.rematch(self, seated: Seated) -> (Text, Picnic)? {
  @picnics.find(it => it.rematch_of, seated.id)
}

// What's been said at the caller's picnic, with each remark's id, starting with the newest.
pub fn State.latest_remarks(self, seated: Seated, count: Size) -> List<(Text, Remark)> {
  reader = private_rows.read_as(seated.id)
  rows = @remarks.all().under(seated.id).reversed().limit(count).to_list()
  rows.filter_map(((key, stored)) => some((copy key.1, copy try stored.read(reader))))
}
