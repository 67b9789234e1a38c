import calls { ExportCall }
import tasks
import test_tabs { css, open_tab }
import server/scenarios { anonymous, as_user, checkpoint, start, wait }
import ./account
import ./helpers {
  id_of, join_by_form, join_call, joined, joining, list_item, mailed_code, offer_on, set_phone,
  signed_in,
}
import ./listings
import ./main { play, play_on_old_data }
import ./people

with scenarios

const taken = "That mailbox already has an account."

fn join(address: Str) { anonymous().send(joining(address)) }

fn inviting(address: Str) -> ExportCall<()> { Server.people.invite("Someone", address, :member) }

test "a member can't come back with a +tag, even once they're disabled" {
  play(() => {
    (_, admin) = (joined("bo"), signed_in("admin"))
    if each(false, true) {
      admin.send(Server.people.set_disabled(id_of(admin, "bo"), true))
    }

    for address in ["Bo+1@example.com", "bo+a+b@example.com"] {
      expect join(address) fails e and e.message == taken
      expect anonymous().send(Server.account.sign_in(address, "a-password")) fails _
    }

    since = checkpoint()
    expect admin.send(inviting("bo+2@example.com")) fails e and e.message == taken
    wait(1m)
    expect since.outgoing_calls("MAIL").is_empty()

    for address in ["bob@example.com", "b.o@example.com", "bo@example.org"] { join(address) }
    expect admin.send(Server.people.list()).size == 5
  })
}

test "a member can't come back by respelling their domain, even once they're disabled" {
  play(() => {
    join("bo@bücher.example")
    admin = signed_in("admin")
    bo = admin.send(Server.people.list()).first_where(it => it.role is :member)
      else panic("he joined")
    if each(false, true) { admin.send(Server.people.set_disabled(bo.id, true)) }

    for address in [
      "bo@xn--bcher-kva.example",
      "bo+2@XN--BCHER-KVA.example",
      "bo+1@bu\u{308}cher.example",
    ] {
      expect join(address) fails e and e.message == taken
      expect admin.send(inviting(address)) fails e and e.message == taken
    }

    join("bo@bucher.example")
    expect admin.send(Server.people.list()).size == 3
  })
}

test "the address whose plain form is longest still joins, and holds its mailbox after a restart" {
  play(() => {
    // U+FDFA is the compatibility form of 18 characters.
    (user, label) = ("\u{fdfa}".repeat(20), "\u{fdfa}".repeat(20))
    domain: Text = "{label}.{label}.{label}.example"
    join("{user}@{domain}")
    start([])
    expect join("{user}+1@{domain}") fails e and e.message == taken
  })
}

test "a first account keeps its +tag, and has the mailbox to itself" {
  play(() => {
    ann = joined("ann")
    lamp = list_item(ann, "Lamp")
    expect joined("di+shop").send(offer_on(lamp, 80)) == :bought(70)
    expect ann.send(Server.listings.get(lamp)).viewer is :in_deal(deal)
      and deal.partner.email == "di+shop@example.com"
    expect join("di@example.com") fails e and e.message == taken
  })
}

test "an invitation can be sent again, and holds its mailbox until it's withdrawn" {
  play(() => {
    admin = signed_in("admin")
    for _ in 0..2 {
      since = checkpoint()
      admin.send(inviting("eve@example.com"))
      expect not mailed_code("eve", since).is_empty()
    }

    expect join("eve+1@example.com") fails e and e.message == taken
    admin.send(Server.people.withdraw(id_of(admin, "eve")))
    join("eve+1@example.com")
  })
}

test "without the right code, a member's mailbox gets the same replies as a new one" {
  play(() => {
    _ = joined("bo")
    code: Text? = each(none, some("k7qm-2x9d-ht4b"))
    replies = ["Bo+1@example.com", "new@example.com"].map(
      address => anonymous().post_call(join_call(address, code))
    )
    expect replies[0].status() == replies[1].status() and replies[0].body == replies[1].body
  })
}

test "the forms for joining and inviting both say that a mailbox has an account" with test_tabs {
  play(() => {
    (_, tab) = (joined("bo"), open_tab("/account"))
    join_by_form(tab, "bo+1")
    expect tab.is_visible(taken) and not tab.is_visible("Account menu")

    office = signed_in("admin").open_tab("/people")
    office.type("Their name", "Bo")
    office.type("Their email", "bo+2@example.com")
    office.click("Invite")
    expect office.is_visible(taken) and office.count(css("tbody tr")) == 2
  })
}

test "of three addresses of a mailbox that join or are invited together, exactly one gets in" {
  set_time_limit(5m)
  play(() => {
    admin = signed_in("admin")
    attempts = [
      (anonymous(), joining("bo@example.com")),
      (anonymous(), joining("bo+1@example.com")),
      (copy admin, inviting("bo+2@example.com")),
    ]

    simulate(only: [], () => {
      replies = tasks.map_index(3, i => attempts[i].0.post_call(attempts[i].1))
      expect replies.count(reply => reply.contains(taken)) == 2
      expect admin.send(Server.people.list()).size == 2
    })
  })
}

test "accounts that already share a mailbox keep working, and it gets no more" {
  play(() => {
    (lamp, _) = (list_item(joined("ann"), "Lamp"), joined("bo"))

    // Only this setting can still make such an account.
    start(["ADMIN_EMAIL=bo+1@example.com"])
    admin = signed_in("admin")
    admin.send(Server.people.set_role(id_of(admin, "bo+1"), :member))

    for member in [signed_in("bo"), signed_in("bo+1")] {
      expect member.send(offer_on(lamp, 10)) is :refused
      _ = member.send(set_phone("555 0101"))
    }

    expect join("bo+2@example.com") fails e and e.message == taken
  })
}

// The last release that ignored only case and +tags saved these in a scene, where four people
// joined.
const old_accounts = embed "old_accounts/"

test "accounts from an earlier release all sign in, and their mailboxes get no more" {
  play_on_old_data(old_accounts, _ => {
    for (name, address) in [
      ("Eva", "é@example.com"),
      ("Bo", "bo@example.com"),
      ("Cy", "cy@bücher.example"),
      ("Cy again", "cy@xn--bcher-kva.example"),
    ] {
      reply = anonymous().post_call(Server.account.sign_in(address, "a-password"))
      member = as_user(name).with_login(reply)
      expect member.send(Server.account.my_name()) == name
      _ = member.send(set_phone("555 0101"))
    }

    admin = signed_in("admin")
    for address in ["e\u{301}+1@example.com", "bo@ｅxample.com", "cy+1@bücher.example"] {
      expect join(address) fails e and e.message == taken
      expect admin.send(inviting(address)) fails e and e.message == taken
    }

    join("e@example.com")
    expect admin.send(Server.people.list()).size == 6
  })
}

test "ADMIN_EMAIL adds an admin at a second address of an admin's mailbox" {
  play(() => {
    start(["ADMIN_EMAIL=admin+2@example.com"])
    expect signed_in("admin+2").send(Server.people.list()).map(it => it.role) == [:admin, :admin]
  })
}

// ## Generated addresses

// Each row says which mailbox it's a spelling of, so the test doesn't have to work that out.
table Spelling   | user: Str | domain: Str             | mailbox: Int {
  bo             | "bo"      | "example.com"           | 1
  capitals       | "BO"      | "Example.COM"           | 1
  dotted         | "b.o"     | "example.com"           | 2
  elsewhere      | "bo"      | "example.org"           | 3
  full_width     | "ｂo"     | "ｅxample.com"          | 1
  accented       | "bo"      | "bücher.example"        | 4
  decomposed     | "bo"      | "bu\u{308}cher.example" | 4
  encoded        | "bo"      | "xn--bcher-kva.example" | 4
  symbol         | "bo"      | "☃.example"             | 5
  encoded_symbol | "bo"      | "xn--n3h.example"       | 5
}

type Way = join | invite
type Attempts = List<(Way, Spelling)> where it.size <= 6

test "only the first address of each mailbox gets in" (attempts: Attempts, plain_at: u8) {
  set_time_limit(5m)
  play(() => {
    admin = signed_in("admin")
    var used = Set<Int>()
    for i, (way, spelling) in attempts {
      tag: Text = if i == plain_at % 6 { "" } else { "+a".repeat(i) + "+" }
      address: Text = "{spelling.user}{tag}@{spelling.domain}"
      reply = match way {
        :join => anonymous().post_call(joining(address))
        :invite => admin.post_call(inviting(address))
      }

      expect reply.contains(taken) == used.has(spelling.mailbox)
      used.add(spelling.mailbox)
      expect admin.send(Server.people.list()).size == 1 + used.size
    }
  })
}
