import test_tabs { BrowserTab, css, open_tab }
import server/scenarios { TestClient, becomes_true }
import ./helpers { joined, list_item, offer_on }
import ./main { play }
import ./selling { Terms }

with scenarios

fn titles(tab: BrowserTab) -> List<Text> { tab.texts(css(".cards h2")) }

// The lowest prices are in another order than the asking prices.
fn stock_board(seller: TestClient) {
  for terms in [
    Terms {
      details: Details { title: "Café table", category: :furniture, area: "Docks", asking: 90.5 },
      lowest: 5,
    },
    Terms {
      details: Details { title: "Road bike", category: :sports, area: "Docks", asking: 1_200 },
      lowest: 1,
    },
    Terms {
      details: Details {
        title: "Stool",
        description: "Oak, to go with a table",
        category: :furniture,
        area: "Hill",
        asking: 15,
      },
      lowest: 10,
    },
  ] {
    _ = seller.send(Server.selling.create(terms))
  }
}

test "a new board says that it's empty" with test_tabs {
  play(() => { expect open_tab("/").is_visible("Nothing is for sale yet.") })
}

test "a visitor sorts the board by date and by asking price" with test_tabs {
  play(() => {
    stock_board(joined("ann"))
    tab = open_tab("/")
    expect titles(tab) == ["Stool", "Road bike", "Café table"]
    expect tab.texts(css(".cards strong")) == ["$15", "$1,200", "$90.50"]
    tab.type("Order", "cheapest")
    expect titles(tab) == ["Stool", "Café table", "Road bike"]
    tab.type("Order", "dearest")
    expect titles(tab) == ["Road bike", "Café table", "Stool"]
  })
}

test "in either order of price, the newer of two equal prices comes first" with test_tabs {
  play(() => {
    ann = joined("ann")
    _ = (list_item(ann, "Lamp"), list_item(ann, "Rug", asking: 80), list_item(ann, "Vase"))
    tab = open_tab("/")
    tab.type("Order", "Price: low to high")
    expect titles(tab) == ["Rug", "Vase", "Lamp"]
    tab.type("Order", "Price: high to low")
    expect titles(tab) == ["Vase", "Lamp", "Rug"]
  })
}

test "a search needs every word, in the title, the description or the area" with test_tabs {
  play(() => {
    stock_board(joined("ann"))
    tab = open_tab("/")
    tab.type("Search", "TABLE")
    expect titles(tab) == ["Stool", "Café table"] and tab.is_visible("2 items for sale")
    tab.type("Search", "docks cafe")
    expect titles(tab) == ["Café table"]
    tab.type("Search", "docks")
    tab.click("Bikes & sports")
    tab.reload()
    expect titles(tab) == ["Road bike"]
    tab.click("Music")
    tab.click("Show everything")
    expect titles(tab).size == 3
  })
}

test "an item leaves the board, with no reload, when it's sold or withdrawn" with test_tabs {
  play(() => {
    ann = joined("ann")
    (lamp, rug, _) = (list_item(ann, "Lamp"), list_item(ann, "Rug"), list_item(ann, "Vase"))
    tab = open_tab("/")
    _ = joined("bo").send(offer_on(lamp, 100))
    ann.send(Server.selling.set_withdrawn(rug, true))
    expect becomes_true(5s, () => titles(tab) == ["Vase"])
  })
}

test "the second page starts where the first one ends" with test_tabs {
  play(() => {
    ann = joined("ann")
    for number in 1..=26 { _ = list_item(ann, "Mug {number}") }
    tab = open_tab("/?page=-4")
    expect titles(tab).size == 24
      and titles(tab)[23] == "Mug 3"
      and tab.is_visible("26 items for sale")
    tab.click(css("nav button", text: "2"))
    expect titles(tab) == ["Mug 2", "Mug 1"]
    tab.visit("/?page=99")
    expect titles(tab) == ["Mug 2", "Mug 1"]
  })
}
