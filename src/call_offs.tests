import test_tabs { BrowserTab, css }
import server/scenarios { TestClient, anonymous, kill, move_clock, start }
import ../share/pricing { Price }
import ./board { Search }
import ./helpers {
  add_photo, call_off_call, change_terms, invited, joined, list_item, offer_by_form, offer_on,
  relist, sell, signed_in, terms_for,
}
import ./listings
import ./main { play }
import ./moderation

with scenarios

const called_off = "Your deal on this item was called off."

data Cast { ann: TestClient, bo: TestClient, cy: TestClient, di: TestClient, lamp: Text }

// Ann's lamp has two photos. Six offers are refused, Bo buys it for $70, and Ann calls that off.
fn call_off_the_lamp() -> Cast {
  (ann, bo, cy, di) = (joined("ann"), joined("bo"), joined("cy"), joined("di"))
  lamp = list_item(ann, "Lamp")
  for _ in 0..2 { add_photo(ann, lamp) }
  tries: List<(TestClient, Price)> = [(cy, 50), (cy, 55), (di, 1), (di, 2), (di, 3), (bo, 40)]
  for (buyer, amount) in tries { expect buyer.send(offer_on(lamp, amount)) is :refused }
  expect bo.send(offer_on(lamp, 80)) == :bought(70)
  ann.send(call_off_call(ann, lamp, "He never came."))
  Cast { ann, bo, cy, di, lamp }
}

fn check_shows_bos_record(tab: BrowserTab) {
  expect tab.texts(css(".record h2, .record .reason, .record .people"))
    == ["Called off by ann", "He never came.", "ann had sold it to bo."]
  expect tab.texts(css(".record dd")) == ["$60", "$70", "$80"]
  expect tab.has_text(css(".record hgroup p"), "Mar 1, 2027")
}

test "a called-off deal leaves a withdrawn listing, and a record for its two people"
    with test_tabs {
  play(() => {
    Cast { ann, bo, cy, di: _, lamp } = call_off_the_lamp()
    expect anonymous().send(Server.board.browse(Search {})).total == 0
    expect anonymous().send(Server.listings.get(lamp)) fails e and e.kind is :not_found
    for reader in [cy, invited("mo", :moderator).0] {
      page = reader.send(Server.listings.get(lamp))
      expect page.status is :withdrawn
        and page.item.photo_ids.size == 2
        and page.call_offs.is_empty()
    }

    (seller, buyer) = (ann.open_tab("/listings/{lamp}"), bo.open_tab("/listings/{lamp}"))
    for tab in [seller, buyer] {
      check_shows_bos_record(tab)
      expect not tab.received_text().contains("@example.com")
    }

    expect seller.texts(css(".terms h2")) == ["Your listing", "Called off by ann", "Photos"]
    expect buyer.texts(css(".terms h2")) == [called_off, "Called off by ann"]
    expect seller.texts(css(".stats dd")) == ["$60", "6"]
    expect seller.is_visible(
      "The former buyer knows what your lowest price was when they bought it."
    )
    expect buyer.is_visible(called_off) and not buyer.screen().contains("refused")
    expect buyer.count(css(".tries s")) == 0
  })
}

test "the item sells again with no fresh tries, and each buyer sees only their own deal"
    with test_tabs {
  set_time_limit(2m)
  play(() => {
    Cast { ann, bo, cy, di, lamp } = call_off_the_lamp()
    change_terms(ann, lamp, terms_for("Lamp", lowest: 52))
    relist(ann, lamp)
    expect anonymous().send(Server.board.browse(Search {})).total == 1
    expect di.send(offer_on(lamp, 100)) fails e and e.message.contains("all three")
    amounts: List<Price> = [10, 52, 100, 100.01]
    for amount in amounts {
      expect bo.send(offer_on(lamp, amount)) fails e and e.message == called_off
    }

    (former, buyer) = (bo.open_tab("/listings/{lamp}"), cy.open_tab("/listings/{lamp}"))
    expect former.is_visible(called_off) and former.count(css(".terms form")) == 0
    expect not former.screen().contains("refused")
    check_shows_bos_record(former)

    offer_by_form(buyer, "75.01")
    seller = ann.open_tab("/listings/{lamp}")
    for is_restarted in [false, true] {
      if is_restarted {
        kill()
        start([])
      }

      for tab in [seller, former, buyer] { tab.visit("/listings/{lamp}") }
      for tab in [seller, buyer] {
        expect tab.texts(css(".meeting dd")) == ["$52", "$63.50", "$75.01"]
      }

      for tab in [seller, former] { check_shows_bos_record(tab) }
      expect buyer.is_visible("ann@example.com") and seller.is_visible("cy@example.com")
      expect buyer.count(css(".record")) == 0 and not buyer.received_text().contains("never came")
      expect former.is_visible("Sold") and former.is_visible(called_off)
      for secret in [`"cy"`, "@example.com", "63.5", "75.01"] {
        expect not former.received_text().contains(secret)
      }
    }
  })
}

test "a called-off deal counts in no total, and its buyer's row always says so" with test_tabs {
  set_time_limit(2m)
  play(() => {
    Cast { ann, bo, cy, di: _, lamp } = call_off_the_lamp()
    seller = ann.open_tab("/selling")
    expect seller.texts(css(".stats dd")) == ["0", "0", "$0", "$0"]
    expect seller.texts(css("tbody tr > *"))[1..8] == ["Withdrawn", "$100", "$60", "6", "", "", ""]

    former = bo.open_tab("/offers")
    check_lists_lamp_as_called_off(former)
    change_terms(ann, lamp, terms_for("Lamp", lowest: 52))
    relist(ann, lamp)
    check_lists_lamp_as_called_off(former)
    expect cy.send(offer_on(lamp, 75.01)) == :bought(63.50)
    check_lists_lamp_as_called_off(former)
    signed_in("admin").send(Server.moderation.take_down(lamp, "Spam"))
    check_lists_lamp_as_called_off(former)

    seller.reload()
    expect seller.texts(css(".stats dd")) == ["0", "1", "$63.50", "$11.50"]
    expect seller.texts(css("tbody tr > *"))[1..8]
      == ["Taken down", "$100", "$52", "6", "$63.50", "cy", "Open"]
  })
}

fn check_lists_lamp_as_called_off(tab: BrowserTab) {
  tab.reload()
  expect tab.texts(css(".stats dd")) == ["0", "0", "$0", "$0"]
  expect tab.texts(css("tbody tr > *"))[..6] == ["Lamp", "Called off", "$100", "$80", "", ""]
}

test "a seller whose item sold twice is shown both records, with their figures" with test_tabs {
  play(() => {
    (ann, bo, cy) = (joined("ann"), joined("bo"), joined("cy"))
    rug = sell(ann, "Rug", bo)
    bo.send(call_off_call(bo, rug))
    relist(ann, rug)
    expect cy.send(offer_on(rug, 90)) == :bought(75)
    ann.send(call_off_call(ann, rug))

    tab = ann.open_tab("/listings/{rug}")
    expect tab.is_visible("Each former buyer knows what your lowest price was when they bought it.")
    expect tab.texts(css(".stats dt, .stats dd")) == ["Lowest price", "$60", "Offers refused", "0"]
    expect tab.texts(css(".record h2")) == ["Called off by ann", "Called off by bo"]
    labels: List<Text> = ["Seller's lowest", "Sale price", "Buyer's offer"]
    expect tab.texts(css(".record dt")) == labels + labels
    expect tab.texts(css(".record dd")) == ["$60", "$75", "$90", "$60", "$70", "$80"]
  })
}

test "a seller sees every record, newest first, even if the clock was put back" {
  play(() => {
    (ann, buyers) = (joined("ann"), ["cy", "bo", "di"].map(name => (name, joined(name))))
    rug = list_item(ann, "Rug")
    for (name, buyer) in buyers {
      expect buyer.send(offer_on(rug, 80)) == :bought(70)
      buyer.send(call_off_call(buyer, rug, "Sorry"))
      relist(ann, rug)
      move_clock(each(1s, -1s))
    }

    expect ann.send(Server.listings.get(rug)).call_offs.map(it => copy it.buyer_name)
      == ["di", "bo", "cy"]
    for (name, buyer) in buyers {
      expect buyer.send(Server.listings.get(rug)).call_offs is [own]
        and own.buyer_name == name
        and own.caller_name == name
    }
  })
}
