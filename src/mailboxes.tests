// Tries and purchases are counted by account, so a mailbox gets only one.
import calls { ExportCall }
import server/scenarios { Reply, anonymous, checkpoint, wait }
import ./account { code_mailed_to, joined, mailed_code, signed_in }
import ./listings
import ./main { play }
import ./offers { offer_on }
import ./people { id_of }
import ./selling { list_item }

with scenarios

const taken = "That mailbox already has an account."

fn ask_for_code(address: Str) -> Reply {
  anonymous().post_call(Server.account.join("Someone", address, "a-password", none))
}

// The call that joins with the right code.
fn joining(address: Str) -> ExportCall<()> {
  since = checkpoint()
  _ = ask_for_code(address)
  Server.account.join("Someone", address, "a-password", code_mailed_to(address, since))
}

fn join(address: Str) { anonymous().send(joining(address)) }

fn inviting(address: Str) -> ExportCall<()> { Server.people.invite("Someone", address, :member) }

test "a member can't come back with a +tag, even once they're disabled" {
  play(() => {
    (_, admin) = (joined("bo"), signed_in("admin"))
    if each(false, true) {
      admin.send(Server.people.set_disabled(id_of(admin, "bo"), true))
    }

    for address in ["Bo+1@example.com", "bo+a+b@example.com"] {
      expect join(address) fails e and e.message == taken
      expect anonymous().send(Server.account.sign_in(address, "a-password")) fails _
    }

    since = checkpoint()
    expect admin.send(inviting("bo+2@example.com")) fails e and e.message == taken
    wait(1m)
    expect since.outgoing_calls("MAIL").is_empty()

    for address in ["bob@example.com", "b.o@example.com", "bo@example.org"] { join(address) }
    expect admin.send(Server.people.list()).size == 5
  })
}

test "a first account keeps its +tag, and has the mailbox to itself" {
  play(() => {
    ann = joined("ann")
    lamp = list_item(ann, "Lamp")
    expect joined("di+shop").send(offer_on(lamp, 80)) == :bought(70)
    expect ann.send(Server.listings.get(lamp)).viewer is :in_deal(deal)
      and deal.partner.email == "di+shop@example.com"
    expect join("di@example.com") fails e and e.message == taken
  })
}

test "an invitation can be sent again, and holds its mailbox until it's withdrawn" {
  play(() => {
    admin = signed_in("admin")
    for _ in 0..2 {
      since = checkpoint()
      admin.send(inviting("eve@example.com"))
      expect not mailed_code("eve", since).is_empty()
    }

    expect join("eve+1@example.com") fails e and e.message == taken
    admin.send(Server.people.withdraw(id_of(admin, "eve")))
    join("eve+1@example.com")
  })
}
