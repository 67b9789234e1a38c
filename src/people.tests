import test_tabs { open_tab }
import server/scenarios { anonymous, checkpoint }
import ./activity
import ./contacts
import ./helpers { call_off_call, id_of, invited, mailed_code, sell_many, signed_in, table_column }
import ./main { play }
import ./reset

test "an admin invites someone as a moderator, demotes them, and disables them"
    with scenarios, test_tabs {
  play(() => {
    (office, since) = (signed_in("admin").open_tab("/account"), checkpoint())
    office.click("Account menu")
    office.click("People")
    office.type("Their name", "ann")
    office.type("Their email", "ann@example.com")
    office.type("Their role", "moderator")
    office.click("Invite")
    anonymous().send(Server.reset.set_password(mailed_code("ann", since), "a-password"))

    ann = signed_in("ann")
    expect ann.send(Server.people.list()).size == 2
    office.click("Manage ann@example.com")
    office.click("Make member")
    expect ann.send(Server.people.list()) fails e and e.kind is :forbidden
    office.click("Manage ann@example.com")
    office.click("Disable")
    office.click("Disable them")
    expect ann.send(Server.people.list()) fails e and e.kind is :signed_out
  })
}

test "staff can't give a role, or change their equals or an admin" with scenarios {
  play(() => {
    ((ann, _), _) = (invited("ann", :moderator), invited("bo", :moderator))
    inviting = Server.people.invite("cy", "cy@example.com", :moderator)
    expect ann.send(inviting) fails e and e.kind is :forbidden
    for person in ann.send(Server.people.list()) {
      expect ann.send(Server.people.set_disabled(person.id, true)) fails e and e.kind is :forbidden
    }
  })
}

test "staff are offered a change to lower ranks, and an admin to other admins" with scenarios {
  play(() => {
    (ann, _, mo) = (invited("ann", :admin).0, invited("bo"), invited("mo", :moderator).0)
    _ = invited("ny", :moderator)
    changeable = [ann, mo].map(staff => {
      staff.send(Server.people.list()).filter(it => it.may_change).map(it => copy it.name).sorted()
    })

    expect changeable == [["Admin", "bo", "mo", "ny"], ["bo"]]
  })
}

test "an admin can disable another, even the first, but not themselves" with scenarios {
  play(() => {
    ((ann, ann_id), first) = (invited("ann", :admin), signed_in("admin"))
    ann.send(Server.people.set_disabled(id_of(ann, "admin"), true))
    expect first.send(Server.people.list()) fails e and e.kind is :signed_out
    expect ann.send(Server.people.set_disabled(ann_id, true)) fails e and e.kind is :forbidden
  })
}

test "staff can withdraw an invitation, but can't remove or replace a member" with scenarios {
  play(() => {
    ((ann, ann_id), admin) = (invited("ann"), signed_in("admin"))
    admin.send(Server.people.invite("bo", "bo@example.com", :member))
    admin.send(Server.people.withdraw(id_of(admin, "bo")))
    expect admin.send(Server.people.withdraw(ann_id)) fails e and e.code == "in_use"
    expect admin.send(Server.people.invite("cy", "ann@example.com", :member)) fails e
      and e.code == "taken"
    expect admin.send(Server.people.list()).map(person => copy person.name) == ["Admin", "ann"]
    expect ann.send(Server.contacts.mine()).email == "ann@example.com"
  })
}

test "a moderator sees who calls deals off, and disabling someone ends none"
    with scenarios, test_tabs {
  set_time_limit(2m)
  play(() => {
    ((ann, _), (bo, bo_id), (mo, _)) = (invited("ann"), invited("bo"), invited("mo", :moderator))
    ids = sell_many(ann, 10, bo)
    for id in ids[..3] { bo.send(call_off_call(bo, id, "Scratched")) }
    for id in ids[3..5] { ann.send(call_off_call(ann, id, "Scratched")) }

    tab = mo.open_tab("/people")
    expect table_column(tab, 1) == ["Admin", "ann", "bo", "mo"]
    expect table_column(tab, 4) == ["0", "2", "3", "0"]
    expect table_column(tab, 5) == ["0", "3", "2", "0"]
    for (heading, last) in [("Called off", "bo"), ("Called off on them", "ann")] {
      tab.click(heading)
      expect table_column(tab, 1).last() == last
    }

    for secret in [ids[0][..], "Record", "Scratched"] {
      expect not tab.received_text().contains(secret)
    }

    mo.send(Server.people.set_disabled(bo_id, true))
    deals = ann.send(Server.activity.my_listings()).filter_map(it => copy it.deal)
    expect deals.size == 5 and not deals.any(it => it.is_handed_over)
  })
}
