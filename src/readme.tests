// The sale that README.md walks a newcomer through.
import test_tabs { css, open_tab }
import server/scenarios { becomes_true }
import ./helpers { join_by_form, offer_by_form }
import ./main { play }

test "two people join, and one is refused and then buys the other's lamp"
    with scenarios, test_tabs {
  set_time_limit(2m)
  play(() => {
    ann = open_tab("/")
    ann.click("Sign in or join")
    join_by_form(ann, "ann")
    ann.click("Sell")
    ann.type("Title", "Lamp")
    ann.type("Pickup area", "Docks")
    ann.type("Asking price", "100")
    ann.type("Lowest price", "60")
    ann.click("Put it on the board")

    bo = open_tab("/", browser: "private")
    bo.click("Sign in or join")
    join_by_form(bo, "bo")
    bo.click(css(".cards a"))
    offer_by_form(bo, "50")
    expect bo.is_visible("Your offer of $50 was refused. You have 2 tries left.")
    offer_by_form(bo, "80")
    expect bo.is_visible("It's a deal! You bought it for $70.") and bo.is_visible("ann@example.com")
    expect becomes_true(5s, () => ann.is_visible("It's a deal! You sold it for $70."))
    expect ann.is_visible("bo@example.com")
  })
}
