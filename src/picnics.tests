import test_tabs { BrowserTab, css }
import server/scenarios { TestClient }
import ../share/game { small_game }
import ./hosting
import ./account { joined }
import ./main { play }
import ./turns

// A small county whose games are easy to work out by hand. With two players, the blanket starts
// on columns 6 to 8 of rows 6 and 7, which the page calls G7 to I8.
pub fn test_county() -> County {
  small_game(2, [
    (11, 6, :pie), (10, 7, :cheese), (6, 5, :pie), (11, 5, :pie), (7, 4, :salad), (9, 6, :berries),
  ]).county
}

pub data Party { id: Text, ann: TestClient, bo: TestClient }

// Ann hosts Sunday lunch, and Bo has taken the second seat.
pub fn gathered() -> Party {
  (ann, bo) = (joined("Ann"), joined("Bo"))
  party = Party { id: ann.send(Server.hosting.create(test_county(), "Sunday lunch")), ann, bo }
  _ = party.bo.send(Server.guests.accept(party.details().invitation))
  party
}

pub fn Party.details(self) -> Details { @ann.send(Server.picnics.one(@id)) }

// Ann's screen and Bo's.
pub fn Party.open_tabs(self) -> (BrowserTab, BrowserTab) {
  (@ann.open_tab("/picnics/{@id}"), @bo.open_tab("/picnics/{@id}"))
}

test "the first screen lists a player's own picnics, starting with those that wait for them"
    with scenarios, test_tabs {
  play(() => {
    party = turns.started()
    tab = party.ann.open_tab("/")
    tab.type("Name of the picnic", "High tea")
    tab.click("Host a picnic")
    tab.visit("/")
    expect tab.texts(css(".picnic h2")) == ["Sunday lunch", "High tea"]
    expect tab.texts(css(".picnic .status")) == ["Your turn to set a dish", "Gathering guests"]
    expect party.bo.open_tab("/").texts(css(".picnic .status")) == ["Ann is setting a dish"]
    expect joined("Cy").open_tab("/").has_text(css("main"), "The county is hungry.")
  })
}
