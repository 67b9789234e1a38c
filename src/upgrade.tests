// old_data/ is what the last release without call-offs saved, in a scene. Bo bought Ann's chair at
// $80, and her lamp at $40 and then $90. The mail about the lamp hadn't been sent yet.
import server/scenarios
import ./activity
import ./helpers {
  call_off_call, deal_shown_to, hand_over_call, joined, offer_on, relist, signed_in,
}
import ./listings
import ./main { play_on_old_data }

const old_data = embed "old_data/"

test "sales that were saved before deals could end are open deals" with scenarios {
  play_on_old_data(old_data, first_mail => {
    expect first_mail is [sent]
      and sent.header("To") == "ann@example.com"
      and sent.contains("Your item has sold.")
      and sent.contains("Listed as: Lamp")

    (ann, bo) = (signed_in("ann"), signed_in("bo"))
    [chair, lamp] = ann.send(Server.activity.my_listings()).map(it => copy it.item.id)
      else panic("she has two listings")
    for (id, offer, price) in [(copy chair, 80_00, 70_00), (copy lamp, 90_00, 75_00)] {
      (sold, bought) = (deal_shown_to(ann, id), deal_shown_to(bo, id))
      expect sold.partner.email == "bo@example.com" and bought.partner.phone == "555 0101"
      for deal in [sold, bought] {
        expect not deal.is_handed_over
        expect deal.lowest == 60 and deal.offer.units == offer and deal.price.units == price
      }
    }

    ann.send(hand_over_call(ann, chair))
    expect deal_shown_to(bo, chair).is_handed_over
    bo.send(call_off_call(bo, lamp))
    relist(ann, lamp)
    expect joined("cy").send(offer_on(lamp, 61)) == :bought(60.50)
    expect bo.send(Server.listings.get(lamp)).call_offs is [record] and record.price == 75
  })
}
