// The steps that scenes in more than one file take. This file has no tests.
//
// `Server.FILE.NAME(…)` makes the call that the page would. A client's `send` sends it and returns
// the result, or fails as it would on the page. `post_call` returns the whole reply.
import calls { Edit, ExportCall, Seen }
import smtp
import test_tabs { BrowserTab, css }
import server/scenarios {
  Checkpoint, TestClient, anonymous, as_user, becomes_true, checkpoint, last_as_reply, wait,
}
import ../share/catalog { Details }
import ../share/joining { anyone_may_join }
import ../share/pricing { Price }
import ./account
import ./contacts { Extras }
import ./deals { Deal }
import ./endings
import ./listings
import ./moderation
import ./offers { Answer }
import ./people
import ./photos
import ./reset
import ./roles { Role }
import ./rows { Reason }
import ./sample_pictures { red_dot }
import ./selling { Terms }

// ## People

pub fn joined(name: Str) -> TestClient {
  if not anyone_may_join { return invited(name).0 }
  as_user(name).with_login(anonymous().post_call(joining("{name}@example.com", name)))
}

// Asks for a code, and returns the call that joins with it.
pub fn joining(address: Str, name: Str = "Someone") -> ExportCall<()> {
  since = checkpoint()
  _ = anonymous().post_call(join_call(address, none, name))
  join_call(address, code_mailed_to(address, since), name)
}

// With no code, this call asks for one.
pub fn join_call(address: Str, code: Text?, name: Str = "Someone") -> ExportCall<()> {
  Server.account.join(name, address, "a-password", code)
}

pub fn mailed_code(name: Str, since: Checkpoint) -> Text {
  code_mailed_to("{name}@example.com", since)
}

// Returns the code in the newest mail to that address, which starts with the code or with a link
// that ends in it.
fn code_mailed_to(address: Str, since: Checkpoint) -> Text {
  recipient = smtp.Address.parse_international(address) else panic("it can be mailed")
  to_them: Text = "MAIL {recipient.with_ascii_domain().as_str().lower_ascii()}"
  expect becomes_true(20s, () => not since.outgoing_calls(to_them).is_empty())
  line = copy last_as_reply(since.outgoing_calls(to_them)).body.lines()[0]
  Text(line.cut('#').1 else line)
}

// The settings in `play` add an admin, who is `signed_in("admin")`.
pub fn signed_in(name: Str) -> TestClient {
  signing_in = Server.account.sign_in("{name}@example.com", "a-password")
  as_user(name).with_login(anonymous().post_call(signing_in))
}

// Returns someone whom the admin has invited, and their account's id.
pub fn invited(name: Str, role: Role = :member, shown_as: Str? = none) -> (TestClient, Text) {
  (admin, since) = (signed_in("admin"), checkpoint())
  admin.send(Server.people.invite(shown_as else name, "{name}@example.com", role))
  anonymous().send(Server.reset.set_password(mailed_code(name, since), "a-password"))
  (signed_in(name), id_of(admin, name))
}

pub fn id_of(staff: TestClient, name: Str) -> Text {
  everyone = staff.send(Server.people.list())
  copy (everyone.first_where(it => it.email == "{name}@example.com") else panic("not listed")).id
}

// For someone who has no phone number or note yet.
pub fn set_phone(phone: Str, note: Str = "") -> ExportCall<Extras> {
  Server.contacts.update(Edit.of(Extras { phone: "", note: "" }, Extras { phone, note }))
}

// ## Listings

pub fn terms_for(title: Str, asking: Price = 100, lowest: Price = 60) -> Terms {
  Terms { details: Details { title, area: "Northside", asking }, lowest }
}

// Lists an item, and returns its id.
pub fn list_item(seller: TestClient, title: Str, asking: Price = 100, lowest: Price = 60) -> Text {
  seller.send(Server.selling.create(terms_for(title, asking, lowest)))
}

pub fn change_terms(seller: TestClient, id: Str, terms: Terms) {
  seen = seller.send(Server.selling.terms_of(id))
  _ = seller.send(Server.selling.update(id, Edit.of(seen, terms)))
}

pub fn relist(seller: TestClient, id: Str) { seller.send(Server.selling.set_withdrawn(id, false)) }

pub fn add_photo(seller: TestClient, id: Str) { upload(seller, id, red_dot()) }

pub fn upload(seller: TestClient, id: Str, bytes: [u8]) {
  seller.send(Server.photos.add(id, calls.Upload {
    client_file_name: "a.png",
    client_content_type: "image/png",
    bytes,
  }))
}

pub fn put_back_call(reader: TestClient, id: Str) -> ExportCall<()> {
  notice = reader.send(Server.listings.get(id)).takedown else panic("it isn't down")
  Server.moderation.put_back(Seen.of(notice))
}

// ## Offers and deals

// An offer on the listing as it is now.
pub fn offer_on(id: Str, amount: Price) -> ExportCall<Answer> {
  Server.offers.make(Seen.of(anonymous().send(Server.listings.get(id)).item), amount)
}

// The seller lists an item, and the buyer gets it for $70. Returns the listing's id.
pub fn sell(seller: TestClient, title: Str, buyer: TestClient) -> Text {
  id = list_item(seller, title)
  expect buyer.send(offer_on(id, 80)) == :bought(70)
  id
}

pub fn sell_many(seller: TestClient, count: Size, buyer: TestClient) -> List<Text> {
  List.filled_by(count, _ => sell(seller, "Record", buyer))
}

pub fn deal_shown_to(party: TestClient, id: Str) -> Deal {
  :in_deal(deal) = party.send(Server.listings.get(id)).viewer else panic("they have no deal")
  deal
}

// The call that ends the deal which `party` is shown now.
pub fn hand_over_call(party: TestClient, id: Str) -> ExportCall<()> {
  Server.endings.hand_over(id, deal_shown_to(party, id).buyer_id)
}

pub fn call_off_call(party: TestClient, id: Str, reason: Reason = "No show") -> ExportCall<()> {
  Server.endings.call_off(id, deal_shown_to(party, id).buyer_id, reason)
}

// ## Through the page

pub fn join_by_form(tab: BrowserTab, name: Str) {
  if not anyone_may_join {
    _ = invited(name)
    return sign_in_by_form(tab, name, "a-password")
  }

  tab.click("Create an account")
  tab.type("Email", "{name}@example.com")
  tab.type("Name", name)
  tab.type("Password", "a-password")
  since = checkpoint()
  tab.click("Join")
  tab.type("Code", mailed_code(name, since))
  tab.click("Join")
}

pub fn sign_in_by_form(tab: BrowserTab, name: Str, password: Str) {
  tab.type("Email", "{name}@example.com")
  tab.type("Password", password)
  tab.click("Sign in")
}

pub fn offer_by_form(tab: BrowserTab, amount: Str) {
  tab.type("Your offer", amount)
  tab.click("Make an offer")
  tab.click("Send offer")
}

pub fn table_column(tab: BrowserTab, number: Int) -> List<Text> {
  tab.texts(css("tbody tr > :nth-child({number})"))
}

// The first cell of each row that a search finds, in alphabetical order.
pub fn found_by(tab: BrowserTab, search: Str) -> List<Text> {
  tab.type(css("input[type=search]"), search)
  wait(1s)
  tab.texts(css("tbody td[data-label]:first-child")).sorted()
}
