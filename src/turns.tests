import tasks
import server/scenarios { TestClient, kill, start }
import ../share/game { at }
import ./account { joined }
import ./guests
import ./hosting
import ./main { play }
import ./picnics { Party, gathered, test_county }

with scenarios

pub fn started() -> Party {
  party = gathered()
  party.ann.send(Server.hosting.start(party.id))
  party
}

// Sends a move from a screen that's up to date.
pub fn send_move(party: Party, player: TestClient, move: Move) {
  player.send(Server.turns.make_move(party.id, party.details().moves.size, move))
}

// A whole game on the test county, with the seat that makes each move. Ann wins by 3 to 2.
pub const whole_game: List<(Int, Move)> = [
  (0, :place(at(6, 6), :pie)),
  (1, :place(at(7, 7), :cheese)),
  (1, :unfold(:east)),              // Ann's pie feeds L7, and Bo's cheese feeds K8.
  (1, :place(at(9, 6), :berries)),  // This feeds J7.
  (0, :place(at(8, 7), :salad)),
  (0, :unfold(:north)),  // Ann's pies feed G6 and L6. H5 gets cheese, but wanted salad.
  (0, :place(at(6, 4), :salad)),
  (1, :place(at(9, 4), :salad)),
  (1, :unfold(:west)),
  (1, :place(at(0, 4), :pie)),
  (0, :place(at(0, 7), :pie)),
  (1, :unfold(:south)),
]

// Plays on until this many of that game's moves have been made.
pub fn play_until(party: Party, move_count: Int) {
  for (seat, move) in whole_game[party.details().moves.size..move_count] {
    send_move(party, if seat == 0 { party.ann } else { party.bo }, move)
  }
}

fn refusal_of(party: Party, player: TestClient, move: Move) -> Text {
  send_move(party, player, move) catch e { return e.message }
  "It was allowed."
}

test "each move that breaks a rule is refused, with the reason" {
  play(() => {
    party = gathered()
    (ann, bo) = (copy party.ann, copy party.bo)
    expect refusal_of(party, ann, :place(at(6, 6), :pie)) == "The picnic hasn't started yet."
    ann.send(Server.hosting.start(party.id))
    expect refusal_of(party, bo, :place(at(6, 6), :pie)) == "It isn't your turn to set a dish yet."
    expect refusal_of(party, ann, :place(at(1 << 40, -9), :pie))
      == "A dish has to go on the blanket."

    play_until(party, 1)
    expect refusal_of(party, ann, :place(at(7, 6), :pie)).contains("already set your dish")
    expect refusal_of(party, bo, :place(at(6, 6), :pie)) == "There's already a dish on that square."
    expect refusal_of(party, bo, :unfold(:east)).contains("until everyone has set a dish")

    play_until(party, 5)
    expect refusal_of(party, bo, :unfold(:north)) == "Only the player in last place may unfold."
    expect refusal_of(party, ann, :unfold(:east)).contains("cross the county line")
    expect refusal_of(party, joined("Mal"), :unfold(:north)).contains("you don't have a seat")

    play_until(party, 12)
    expect refusal_of(party, ann, :place(at(0, 8), :pie)).contains("the game is over")
    expect party.details().stage == :finished([3, 2])
    expect ann.send(Server.hosting.call_off(party.id)) fails e
      and e.message.contains("its result stands")
  })
}

test "once play has begun, nobody can join or change the county" {
  play(() => {
    party = started()
    expect joined("Cy").send(Server.guests.accept(party.details().invitation)) fails e
      and e.message == "This picnic has already started."
    for call in [
      Server.hosting.lay_out(party.id, test_county()),
      Server.hosting.set_village(party.id, at(0, 0), :pie),
      Server.hosting.start(party.id),
    ] {
      expect party.ann.send(call) fails e and e.message == "This picnic has already started."
    }
  })
}

test "a move from an old screen isn't played in a later round" {
  play(() => {
    party = started()
    play_until(party, 4)
    expect party.ann.send(Server.turns.make_move(party.id, 0, :place(at(8, 7), :pie))) fails e
      and e.message.contains("The game has moved on")
  })
}

test "of several moves that are sent at once, just one is played" {
  play(() => {
    party = started()
    simulate(only: [], () => {
      replies = tasks.map_index(6, i => {
        sender = if i < 3 { party.ann } else { party.bo }
        sender.post_call(Server.turns.make_move(party.id, 0, :place(at(6 + i % 3, 6), :pie)))
      })

      expect replies.count(reply => reply.status() == 200) == 1
    })

    expect party.details().moves.size == 1
  })
}

test "an unfolding is saved once, even if the server crashes or its disk fails" {
  play(() => {
    party = started()
    play_until(party, 2)
    (bo, unfolding) = (
      party.bo.with_header("idempotency-key", "k1"),
      Server.turns.make_move(party.id, 2, :unfold(:east)),
    )
    _ = simulate(() => bo.post_call(unfolding))
    bo.send(unfolding)
    kill()
    start([])
    play_until(party, 12)
    expect party.details().stage == :finished([3, 2])
  })
}
