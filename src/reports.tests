import test_tabs { css }
import server/scenarios { anonymous, checkpoint, wait }
import ./helpers { invited, joined, list_item, signed_in, table_column }
import ./listings
import ./main { play }
import ./moderation

with scenarios

test "members report listings, and a moderator takes one down and dismisses the other"
    with test_tabs {
  play(() => {
    (ann, bo, cy) = (joined("ann"), joined("bo"), joined("cy"))
    (lamp, rug) = (list_item(ann, "Lamp"), list_item(ann, "Rug"))
    member = bo.open_tab("/listings/{lamp}")
    member.click("Report")
    member.type("Reason", "That's my lamp!")
    member.click("Send report")
    cy.send(Server.reports.send(lamp, "Stolen"))
    cy.send(Server.reports.send(rug, "Ugly"))

    tab = signed_in("admin").open_tab("/moderation")
    expect tab.texts(css("q")) == ["That's my lamp!", "Stolen", "Ugly"]
    expect tab.is_visible("Reported (2)") and tab.texts(css("nav .badge")) == ["2"]
    tab.click("Dismiss the reports of Rug")
    wait(1s)
    tab.click("Take down Lamp")
    tab.type("Reason", "It may be stolen.")
    tab.click("Take it down")
    expect tab.is_visible("Reported (0)")

    tab.click("Taken down (1)")
    expect [1, 2, 3, 4].flat_map(n => table_column(tab, n))
      == ["Lamp", "ann", "It may be stolen.", "Admin"]
    tab.click("Put back Lamp")
    expect tab.is_visible("Nothing has been taken down.")
  })
}

test "a second report replaces the first, but a second takedown changes nothing" {
  play(() => {
    (ann, bo, (mo, _)) = (joined("ann"), joined("bo"), invited("mo", :moderator))
    (lamp, since) = (list_item(ann, "Lamp"), checkpoint())
    bo.send(Server.reports.send(lamp, "Ugly"))
    bo.send(Server.reports.send(lamp, "Stolen"))
    expect mo.send(Server.reports.waiting(1)).cards is [card]
      and card.complaints is [complaint]
      and complaint.reporter_name == "bo"
      and complaint.reason == "Stolen"

    mo.send(Server.moderation.take_down(lamp, "Recalled"))
    signed_in("admin").send(Server.moderation.take_down(lamp, "Spam"))
    wait(1m)
    expect ann.send(Server.listings.get(lamp)).takedown?.reason == "Recalled"
    expect since.outgoing_calls("MAIL").map(it => it.header("To")) == ["ann@example.com"]
    expect mo.send(Server.reports.waiting_count()) == 0
  })
}

test "a report isn't dismissed unread, or by a member" {
  play(() => {
    (ann, admin) = (joined("ann"), signed_in("admin"))
    lamp = list_item(ann, "Lamp")
    joined("bo").send(Server.reports.send(lamp, "Ugly"))
    dismissing = Server.reports.dismiss(Seen.of(admin.send(Server.reports.waiting(1)).cards[0]))
    expect ann.send(dismissing) fails e and e.kind is :forbidden
    joined("cy").send(Server.reports.send(lamp, "Stolen"))
    expect admin.send(dismissing) fails e and e.code == "changed_elsewhere"
  })
}

test "neither a visitor nor its seller can report a listing" {
  play(() => {
    ann = joined("ann")
    reporting = Server.reports.send(list_item(ann, "Lamp"), "Ugly")
    expect ann.send(reporting) fails e and e.kind is :forbidden
    expect anonymous().send(reporting) fails e and e.kind is :signed_out
  })
}

test "a moderator can't read or clear the reports of their own listing" {
  play(() => {
    ((mo, _), admin) = (invited("mo", :moderator), signed_in("admin"))
    lamp = list_item(mo, "Lamp")
    joined("bo").send(Server.reports.send(lamp, "Stolen"))
    queue = admin.send(Server.reports.waiting(1)).cards
    match each("read", "dismiss", "take down") {
      "read" => {
        expect mo.send(Server.reports.waiting(1)).cards.is_empty()
        expect mo.send(Server.reports.waiting_count()) == 0
      }
      "dismiss" => {
        expect mo.send(Server.reports.dismiss(Seen.of(queue[0]))) fails e and e.kind is :forbidden
      }
      else => mo.send(Server.moderation.take_down(lamp, "Back soon"))
    }

    expect queue.size == 1 and admin.send(Server.reports.waiting(1)).cards == queue
  })
}

test "a moderator pages through reports, and pages, sorts and searches takedowns" with test_tabs {
  set_time_limit(2m)
  play(() => {
    (ann, admin) = (joined("ann"), signed_in("admin"))
    for number in 1..=22 {
      admin.send(Server.reports.send(list_item(ann, "Cup {number}"), "Ugly"))
    }

    for number in 1..=27 {
      reason: Reason = if number == 9 { "Recalled" } else { "Spam" }
      admin.send(Server.moderation.take_down(list_item(ann, "Mug {number}"), reason))
    }

    tab = admin.open_tab("/moderation")
    expect tab.is_visible("Reported (22)") and tab.count(css("q")) == 20
    tab.click(css("nav button", text: "2"))
    expect tab.texts(css(".item-link")) == ["Cup 21", "Cup 22"]

    tab.click("Taken down (27)")
    expect table_column(tab, 1).size == 25
    tab.click(css("nav button", text: "2"))
    expect table_column(tab, 1) == ["Mug 2", "Mug 1"]
    tab.click("Reason")
    expect table_column(tab, 1)[..2] == ["Mug 9", "Mug 1"]
    tab.type(css("input[type=search]"), "ANN spam 7")
    wait(1s)
    expect table_column(tab, 1) == ["Mug 7", "Mug 17", "Mug 27"]
  })
}

test "a listing's reports come 20 at a time, and only those shown are dismissed" {
  play(() => {
    (lamp, admin) = (list_item(joined("ann"), "Lamp"), signed_in("admin"))
    names = List.filled_by(22, i => Text("bo{i.zero_pad(2)}"))
    for name in names { joined(name).send(Server.reports.send(lamp, "Ugly")) }
    var shown = List<Text>()
    for count in [20, 2] {
      card = copy admin.send(Server.reports.waiting(1)).cards[0]
      expect card.complaints.size == count
      shown.append(card.complaints.map(it => copy it.reporter_name))
      admin.send(Server.reports.dismiss(Seen.of(card)))
    }

    expect shown.sorted() == names and admin.send(Server.reports.waiting_count()) == 0
  })
}
