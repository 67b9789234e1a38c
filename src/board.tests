import test_tabs
import server/scenarios
import ./account { joined }
import ./main { play }

test "a new board says that it's empty" with scenarios, test_tabs {
  play(() => {
    expect joined("ann").open_tab("/").is_visible("Nothing is for sale yet.")
  })
}
