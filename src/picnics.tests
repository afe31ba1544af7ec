import test_tabs { css }
import server/scenarios
import ./account { joined }
import ./main { play }

test "a picnic is listed for its host, and not for a stranger" with scenarios, test_tabs {
  play(() => {
    tab = joined("Ann").open_tab("/")
    tab.type("Name of the picnic", "Sunday lunch")
    tab.click("Host a picnic")
    expect tab.texts(css("li")) == ["Sunday lunch"]
    expect joined("Bo").send(Server.picnics.mine()).is_empty()
  })
}
