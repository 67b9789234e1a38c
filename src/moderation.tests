import tasks
import test_tabs
import server/scenarios { anonymous, becomes_true, checkpoint, wait }
import ./activity
import ./board { Search }
import ./helpers {
  change_terms, deal_shown_to, invited, joined, list_item, offer_on, put_back_call, sell, signed_in,
  terms_for,
}
import ./listings
import ./main { play }
import ./people
import ./selling

with scenarios

fn titles_on_board() -> List<Text> {
  anonymous().send(Server.board.browse(Search {})).cards.map(card => Text(card.item.details.title))
}

test "a moderator takes a listing down, its seller sees why, and it's put back" with test_tabs {
  play(() => {
    (ann, bo, (mo, _)) = (joined("ann"), joined("bo"), invited("mo", :moderator))
    address: Text = "/listings/{list_item(ann, "Lamp")}"
    (seller, buyer, moderator) = (ann.open_tab(address), bo.open_tab(address), mo.open_tab(address))
    expect not buyer.is_visible("Take down Lamp")
    moderator.click("Take down Lamp")
    moderator.type("Reason", "It was recalled.")
    moderator.click("Take it down")
    expect becomes_true(5s, () => seller.is_visible("It was recalled."))
    expect not seller.is_visible("Edit") and not seller.is_visible("Put back Lamp")
    expect becomes_true(5s, () => buyer.is_visible("A moderator has taken this listing down."))
    expect titles_on_board().is_empty()

    moderator.click("Put back Lamp")
    expect titles_on_board() == ["Lamp"]
  })
}

test "a listing that's down takes no offers, and its seller can't bring it back" {
  play(() => {
    (ann, bo) = (joined("ann"), joined("bo"))
    lamp = list_item(ann, "Lamp")
    _ = bo.send(offer_on(lamp, 10))
    (offer, taking_down) = (offer_on(lamp, 90), Server.moderation.take_down(lamp, "Spam"))
    expect bo.send(taking_down) fails e and e.kind is :forbidden
    signed_in("admin").send(taking_down)

    expect bo.send(offer) fails e and e.message == "A moderator has taken this listing down."
    expect bo.send(Server.activity.my_offers()).is_empty()
    expect ann.send(put_back_call(ann, lamp)) fails e and e.kind is :forbidden
    expect ann.send(Server.selling.set_withdrawn(lamp, false)) fails e and e.kind is :forbidden
    expect change_terms(ann, lamp, terms_for("Rug")) fails e and e.kind is :forbidden
  })
}

test "taking down a sold listing hides it, but its sale stands" {
  play(() => {
    (ann, bo, admin) = (joined("ann"), joined("bo"), signed_in("admin"))
    lamp = list_item(ann, "Lamp")
    _ = bo.send(offer_on(lamp, 80))
    admin.send(Server.moderation.take_down(lamp, "Spam"))
    for party in [ann, bo] {
      expect party.send(Server.listings.get(lamp)).viewer is :in_deal(deal) and deal.price == 70
    }

    expect anonymous().send(Server.listings.get(lamp)) fails e and e.kind is :not_found
    admin.send(put_back_call(admin, lamp))
    expect anonymous().send(Server.listings.get(lamp)).status is :sold
  })
}

test "an offer that races a takedown either buys the item or costs nothing" {
  play(() => {
    simulate(only: [], () => {
      (lamp, bo, admin) = (list_item(joined("ann"), "Lamp"), joined("bo"), signed_in("admin"))
      offer = offer_on(lamp, 80)
      replies = tasks.map_index(2, i => {
        if i == 0 {
          bo.post_call(offer)
        } else {
          admin.post_call(Server.moderation.take_down(lamp, "Spam"))
        }
      })

      admin.send(put_back_call(admin, lamp))
      (page, is_bought) = (bo.send(Server.listings.get(lamp)), replies[0].status() == 200)
      expect (page.status is :sold) == is_bought and page.my_offers.is_empty() != is_bought
    })
  })
}

test "a late Put back doesn't undo a newer takedown" {
  play(() => {
    (lamp, admin) = (list_item(joined("ann"), "Lamp"), signed_in("admin"))
    admin.send(Server.moderation.take_down(lamp, "Spam"))
    putting_back = put_back_call(admin, lamp)
    admin.send(putting_back)
    admin.send(Server.moderation.take_down(lamp, "Stolen"))
    expect admin.send(putting_back) fails e and e.code == "changed_elsewhere"
  })
}

test "a disabled member's listings stay down until they're enabled" {
  play(() => {
    ((ann, ann_id), admin) = (invited("ann"), signed_in("admin"))
    (lamp, _, _) = (list_item(ann, "Lamp"), list_item(ann, "Rug"), list_item(admin, "Vase"))
    admin.send(Server.people.set_disabled(ann_id, true))
    expect titles_on_board() == ["Vase"]
    expect admin.send(put_back_call(admin, lamp)) fails e and e.message.contains("is disabled")
    admin.send(Server.people.set_disabled(ann_id, false))
    admin.send(put_back_call(admin, lamp))
    expect titles_on_board() == ["Vase", "Lamp"]
  })
}

test "disabling a member takes down only what's for sale, and mails nobody" {
  play(() => {
    ((ann, ann_id), bo, admin) = (invited("ann"), joined("bo"), signed_in("admin"))
    (vase, rug) = (list_item(ann, "Vase"), list_item(ann, "Rug"))
    (chair, lamp) = (sell(ann, "Chair", bo), list_item(ann, "Lamp"))
    ann.send(Server.selling.set_withdrawn(rug, true))
    invited("mo", :moderator).0.send(Server.moderation.take_down(lamp, "Recalled"))
    wait(1m)

    since = checkpoint()
    admin.send(Server.people.set_disabled(ann_id, true))
    wait(1m)
    pages = [vase, rug, copy chair, lamp].map(id => admin.send(Server.listings.get(id)))
    expect pages.map(page => page.status) == [:taken_down, :withdrawn, :sold, :taken_down]
    expect pages[0].takedown?.reason == "The seller's account was disabled."
    expect pages[3].takedown?.reason == "Recalled"
    expect not deal_shown_to(bo, chair).is_handed_over
    expect since.outgoing_calls("MAIL").is_empty()
  })
}

test "a moderator can't overrule the takedown of their own listing" {
  play(() => {
    (mo, _) = invited("mo", :moderator)
    lamp = list_item(mo, "Lamp")
    signed_in("admin").send(Server.moderation.take_down(lamp, "Spam"))
    expect mo.send(put_back_call(mo, lamp)) fails e and e.message.contains("another moderator")
  })
}

test "a moderator can't head off a takedown by taking their own listing down first" with test_tabs {
  play(() => {
    (mo, _) = invited("mo", :moderator)
    lamp = list_item(mo, "Lamp")
    mo.send(Server.moderation.take_down(lamp, "Back soon"))
    tab = signed_in("admin").open_tab("/listings/{lamp}")
    tab.click("Take down Lamp")
    tab.type("Reason", "Stolen")
    tab.click("Take it down")
    expect not tab.is_visible("Take down Lamp")

    mo.send(Server.moderation.take_down(lamp, "Back soon"))
    expect mo.send(put_back_call(mo, lamp)) fails e and e.message.contains("another moderator")
    expect mo.send(Server.listings.get(lamp)).takedown?.reason == "Stolen"
  })
}
