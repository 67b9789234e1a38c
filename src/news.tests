import server/scenarios { checkpoint, last_as_reply, wait }
import ./account { joined, signed_in }
import ./main { play }
import ./moderation
import ./offers { offer_on }
import ./selling { list_item }

test "a seller is mailed about a sale and a takedown, but not a refusal" with scenarios {
  play(() => {
    (lamp, bo) = (list_item(joined("ann"), "Lamp"), joined("bo"))
    (since, to_ann) = (checkpoint(), "MAIL ann@example.com")
    _ = bo.send(offer_on(lamp, 10))
    _ = bo.send(offer_on(lamp, 80))
    wait(1m)
    expect since.outgoing_calls(to_ann).size == 1
    sent = last_as_reply(since.outgoing_calls(to_ann))
    expect sent.contains("Your item has sold: Lamp")
    expect sent.contains("https://app.example/listings/{lamp}")

    signed_in("admin").send(Server.moderation.take_down(lamp, "Spam"))
    wait(1m)
    expect last_as_reply(since.outgoing_calls(to_ann)).contains("Your listing was taken down: Lamp")
  })
}
