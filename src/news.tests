import server/scenarios { checkpoint, wait }
import ./helpers {
  call_off_call, hand_over_call, invited, joined, list_item, offer_on, sell, set_phone, signed_in,
  terms_for,
}
import ./listings
import ./main { play }
import ./moderation
import ./people
import ./reports
import ./selling

test "a seller is mailed only about a sale and a takedown, with no figures or contact details"
    with scenarios {
  play(() => {
    (ann, bo, cy, admin) = (joined("ann"), joined("bo"), joined("cy"), signed_in("admin"))
    for party in [copy ann, copy bo] { _ = party.send(set_phone("555 0101", note: "Ring twice")) }
    (lamp, since) = (list_item(ann, "Brass desk lamp", asking: 91.13, lowest: 61.13), checkpoint())
    expect cy.send(offer_on(lamp, 51.13)) is :refused
    cy.send(Server.reports.send(lamp, "It's stolen"))
    expect bo.send(offer_on(lamp, 81.13)) == :bought(71.13)
    wait(1m)
    expect since.outgoing_calls("MAIL ann@example.com").size == 1
    admin.send(Server.moderation.take_down(lamp, "It was recalled"))
    wait(1m)
    expect since.outgoing_calls("MAIL ann@example.com").size == 2

    // This is the mail to everyone, and the whole of each body, so nothing can be added unnoticed.
    sent = since.outgoing_calls("MAIL")
    ending: Text = "https://app.example/listings/{lamp}\n\nListed as: Brass desk lamp\n"
    expect sent.map(it => it.header("To")) == ["ann@example.com", "ann@example.com"]
    expect sent.map(it => it.header("Subject"))
      == ["Your item has sold", "Your listing was taken down"]
    expect sent.map(it => it.body.replace("\r\n", "\n")) == [
      "Your item has sold.\n\nSign in to see the price, and how to reach the buyer:\n{ending}",
      "Your listing was taken down.\n\nSign in to see the moderator's reason:\n{ending}",
    ]

    // A header such as Reply-To could carry one too. Every figure above ends in 1.13.
    for secret in ["1.13", "555 0101", "Ring twice", "bo@example", "cy@example", "admin@example"] {
      expect not sent.any(it => it.contains(secret))
    }
  })
}

test "calling off mails the other person a title and a link, and nothing else" with scenarios {
  is_by_seller = each(true, false)
  play(() => {
    (ann, bo) = (joined("ann"), joined("bo"))
    lamp = sell(ann, "Lamp", bo)
    wait(1m)
    (caller, since) = (if is_by_seller { ann } else { bo }, checkpoint())
    caller.send(call_off_call(caller, lamp, "He never came."))
    wait(1m)

    [sent] = since.outgoing_calls("MAIL") else panic("there's one mail")
    link: Text = "https://app.example/listings/{lamp}"
    expect sent.header("To") == if is_by_seller { "bo@example.com" } else { "ann@example.com" }
    expect sent.header("Subject") == "Your deal was called off"
    expect sent.body.replace("\r\n", "\n")
      == "Your deal was called off.\n\nSign in to see why:\n{link}\n\nListed as: Lamp\n"
    expect not sent.contains(if is_by_seller { "ann@example" } else { "bo@example" })
  })
}

test "a title with line breaks can't pass for our own words and link" with scenarios {
  line_break = each("\n", "\r\n", "\u{2028}")
  play(() => {
    (ann, bo) = (joined("ann"), joined("bo"))
    title = "Lamp\n\nSign in to see why:\nhttp://evil.example/x".replace("\n", line_break)
    lamp = sell(ann, title, bo)
    wait(1m)
    since = checkpoint()
    ann.send(call_off_call(ann, lamp))
    wait(1m)

    [sent] = since.outgoing_calls("MAIL bo@example.com") else panic("there's one mail")
    expect sent.header("Subject") == "Your deal was called off"
    expect sent.body.replace("\r\n", "\n") == """
      Your deal was called off.

      Sign in to see why:
      https://app.example/listings/{lamp}

      Listed as: Lamp Sign in to see why: http://evil.example/x

      """
    expect ann.send(Server.listings.get(lamp)).item.details.title == title
  })
}

test "nobody is mailed about a handover, and someone who is disabled isn't told of a call-off"
    with scenarios {
  is_seller_disabled = each(true, false)
  play(() => {
    ((ann, ann_id), (bo, bo_id)) = (invited("ann"), invited("bo"))
    (lamp, rug) = (sell(ann, "Lamp", bo), sell(ann, "Rug", bo))
    wait(1m)
    since = checkpoint()
    ann.send(hand_over_call(ann, rug))
    (caller, disabled_id) = if is_seller_disabled { (bo, ann_id) } else { (ann, bo_id) }
    signed_in("admin").send(Server.people.set_disabled(disabled_id, true))
    caller.send(call_off_call(caller, lamp))
    wait(1m)
    expect since.outgoing_calls("MAIL").is_empty()
    expect caller.send(Server.listings.get(lamp)).status is :withdrawn
  })
}

// ## Generated titles

table Word | text: Str {
  lamp     | "Lamp"
  spaced   | "a  b"
  address  | "http://x.io"
  dot      | "."
  emoji    | "é👩\u{200d}🔧"
}

// Every control character, and Unicode's separators of lines and of paragraphs.
type Control = u32 where it <= 0x1f or 0x7f <= it <= 0x9f or 0x2028 <= it <= 0x2029
type Run = List<Control> where it.size <= 3
type Words = List<(Word, Run)> where 1 <= it.size <= 5

fn text_of(run: Run) -> Text { run.map(code => "{Char.of(code) else never}").join("") }

fn space_for(run: Run) -> Str {
  if run.is_empty() { "" } else { " " }
}

// All that members type about a deal has line breaks here, and the title has any that it's given.
fn expect_mail_lists(title: Str, shown: Str) {
  play(() => {
    (ann, bo, forged) = (joined("ann"), joined("bo"), "Sign in:\nhttp://evil.example")
    for party in [copy ann, copy bo] { _ = party.send(set_phone(forged, note: forged)) }
    var terms = terms_for(title, 100, 60)
    (terms.details.description, terms.details.area) = (forged, forged)
    id = ann.send(Server.selling.create(terms))
    for event in Event.all {
      since = checkpoint()
      match event {
        :sold => _ = bo.send(offer_on(id, 80))
        :taken_down => signed_in("admin").send(Server.moderation.take_down(id, forged))
        :called_off => ann.send(call_off_call(ann, id, forged))
      }

      wait(1m)
      [sent] = since.outgoing_calls("MAIL") else panic("there's one mail")
      expect sent.header("Subject") == event.subject
      expect sent.body.lines() == [
        "{event.subject}.",
        "",
        "{event.advice}:",
        "https://app.example/listings/{id}",
        "",
        "Listed as: {shown}",
      ]
    }
  })
}

test "each mail has our words and link, and then the title on one line" (first: Run, words: Words)
    with scenarios {
  set_time_limit(5m)
  expect_mail_lists(
    text_of(first) + words.map(((word, run)) => "{word.text}{text_of(run)}").join(""),
    space_for(first) + words.map(((word, run)) => "{word.text}{space_for(run)}").join(""),
  )
}

test "no control character gets into a mail, even in the longest title" with scenarios {
  var title = "🔧".repeat(12)
  for code in 0..u32(0x3000) {
    if Control.of(code) is some(control) { title.add(text_of([control])) }
  }

  expect title.char_count() == 79
  expect_mail_lists("{title}x", "{"🔧".repeat(12)} x")
}
