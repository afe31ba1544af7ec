import tasks
import server/scenarios
import ./account { joined }
import ./main { play }
import ./picnics { gathered }

with scenarios

test "accepting an invitation twice takes one seat" {
  play(() => {
    party = gathered()
    expect party.bo.send(Server.guests.accept(party.details().invitation)) == party.id
    expect party.details().guests.map(guest => guest.name) == ["Ann", "Bo"]
  })
}

test "six people race for four seats, and exactly four get one" {
  play(() => {
    party = gathered()
    code = party.details().invitation
    friends = ["Cy", "Di", "Ed", "Flo", "Gus", "Hal"].map(name => joined(name))
    simulate(only: [], () => {
      replies = tasks.map_index(friends.size, i => friends[i].post_call(Server.guests.accept(code)))
      expect replies.count(reply => reply.status() == 200) == 4
      expect replies.count(reply => reply.contains("Every seat at this picnic is taken.")) == 2
    })
  })
}
