import test_tabs
import server/scenarios { anonymous }
import ./account { joined }
import ./main { play }

test "a new team's board is empty, and a visitor can't see it" with scenarios, test_tabs {
  play(() => {
    expect joined("ann").open_tab("/team").is_visible("Nobody has an open task.")
    expect anonymous().send(Server.team.board()) fails e and e.kind is :signed_out
  })
}
