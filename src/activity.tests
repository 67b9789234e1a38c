import test_tabs { BrowserTab, css }
import server/scenarios { TestClient, wait }
import ./helpers { found_by, joined, list_item, offer_on, table_column }
import ./main { play }
import ./selling

with scenarios

// Ann lists five items, and Bo tries for each. He buys two, Cy buys one, and Ann withdraws one.
fn trade() -> (TestClient, TestClient) {
  (ann, bo, cy) = (joined("ann"), joined("bo"), joined("cy"))
  lamp = list_item(ann, "Lamp", asking: 100, lowest: 60)
  rug = list_item(ann, "Rug", asking: 50, lowest: 30)
  desk = list_item(ann, "Desk", asking: 200, lowest: 150)
  vase = list_item(ann, "Vase", asking: 20, lowest: 15)
  kite = list_item(ann, "Kite", asking: 10, lowest: 9)
  offers: List<(Text, Price)> = [
    (lamp, 50),
    (rug, 33.01),
    (desk, 100),
    (vase, 8),
    (vase, 7),
    (kite, 1),
    (lamp, 90),
  ]
  for (id, amount) in offers {
    _ = bo.send(offer_on(id, amount))
    wait(1s)
  }

  _ = cy.send(offer_on(desk, 160))
  _ = list_item(cy, "Sled")
  ann.send(Server.selling.set_withdrawn(kite, true))
  (ann, bo)
}

test "a seller sees each listing, and what they've earned" with test_tabs {
  play(() => {
    tab = trade().0.open_tab("/selling")
    expect tab.texts(css(".stats dd")) == ["1", "3", "$261.50", "$21.50"]
    expect table_column(tab, 1) == ["Kite", "Vase", "Desk", "Rug", "Lamp"]
    expect table_column(tab, 2) == ["Withdrawn", "For sale", "Sold", "Sold", "Sold"]
    expect table_column(tab, 3) == ["$10", "$20", "$200", "$50", "$100"]
    expect table_column(tab, 4) == ["$9", "$15", "$150", "$30", "$60"]
    expect table_column(tab, 5) == ["1", "2", "1", "0", "1"]
    expect table_column(tab, 6) == ["", "", "$155", "$31.50", "$75"]
    expect table_column(tab, 7) == ["", "", "cy", "bo", "bo"]
  })
}

test "a buyer sees how each attempt ended, and what they've spent" with test_tabs {
  play(() => {
    tab = trade().1.open_tab("/offers")
    expect tab.texts(css(".stats dd")) == ["1", "2", "$106.50", "$16.51"]
    expect table_column(tab, 1) == ["Lamp", "Kite", "Vase", "Desk", "Rug"]
    expect table_column(tab, 2)
      == ["Bought", "Withdrawn", "Refused, 1 try left", "Sold to someone else", "Bought"]
    expect table_column(tab, 3) == ["$100", "$10", "$20", "$200", "$50"]
    expect table_column(tab, 4) == ["$90", "$1", "$7", "$100", "$33.01"]
    expect table_column(tab, 5) == ["$75", "", "", "", "$31.50"]
  })
}

test "a row is found by its status and its prices as they're shown" with test_tabs {
  play(() => {
    (ann, bo) = (joined("ann"), joined("bo"))
    lamp = list_item(ann, "Lamp")
    piano = list_item(ann, "Piano", asking: 1_200.50)
    book = list_item(ann, "Book", asking: 9, lowest: 5)
    expect bo.send(offer_on(lamp, 55)) is :refused and bo.send(offer_on(piano, 40)) is :refused
    for id in [piano, book] { ann.send(Server.selling.set_withdrawn(id, true)) }

    tab = ann.open_tab("/selling")
    tab.click(css("th button", text: "Asking"))
    expect table_column(tab, 1) == ["Book", "Lamp", "Piano"]
    expect found_by(tab, "For sale") == ["Lamp"]
    expect found_by(tab, "$100") == ["Lamp"]
    expect found_by(tab, "$1,200.50") == ["Piano"]
    expect found_by(tab, "Withdrawn") == ["Book", "Piano"]
    expect found_by(bo.open_tab("/offers"), "$55") == ["Lamp"]
  })
}

test "each column of prices sorts by amount, with blanks last" with test_tabs {
  play(() => {
    (ann, bo) = trade()
    (seller, buyer) = (ann.open_tab("/selling"), bo.open_tab("/offers"))
    sortings: List<(BrowserTab, Text, Int, List<Text>)> = [
      (seller, "Asking", 3, ["$10", "$20", "$50", "$100", "$200"]),
      (seller, "Lowest", 4, ["$9", "$15", "$30", "$60", "$150"]),
      (seller, "Sold for", 6, ["$31.50", "$75", "$155", "", ""]),
      (buyer, "Asking", 3, ["$10", "$20", "$50", "$100", "$200"]),
      (buyer, "Last offer", 4, ["$1", "$7", "$33.01", "$90", "$100"]),
      (buyer, "Bought for", 5, ["$31.50", "$75", "", "", ""]),
    ]

    for (tab, heading, number, prices) in sortings {
      tab.click(css("th button", text: heading))
      expect table_column(tab, number) == prices
    }
  })
}

test "an item is out of play for a buyer who has no tries left" with test_tabs {
  play(() => {
    (lamp, bo) = (list_item(joined("ann"), "Lamp"), joined("bo"))
    for _ in 0..3 { _ = bo.send(offer_on(lamp, 10)) }
    tab = bo.open_tab("/offers")
    expect tab.texts(css(".stats dd")) == ["0", "0", "$0", "$0"]
    expect table_column(tab, 2) == ["Refused, no tries left"]
  })
}

test "a newcomer is told that they have no listings or offers" with test_tabs {
  play(() => {
    tab = joined("ann").open_tab("/")
    tab.click("My listings")
    expect tab.is_visible("You haven't listed anything yet.")
    tab.click("My offers")
    expect tab.is_visible("You haven't made an offer yet.")
  })
}
