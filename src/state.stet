// What the server saves, and the rules that it follows. Rows are held in memory, and each change is
// synced to a log on disk before the reply is sent.
part rules

import time
import server/attachments
import server/members
import server/private_rows { Private }
import server/saved_state
import server/store
import ../share/catalog { max_bought_a_day, max_for_sale, max_listed_a_day }
import ../share/pricing { Price }
import ./addresses
import ./roles { Role }
import ./rows {
  CallOff, CallOffIndexes, CallOffKey, Contact, ContactIndexes, Listing, ListingIndexes, Offer,
  OfferIndexes, OfferKey, Report, Sale, SaleIndexes, UserName,
}

pub type State {
  // By user id. Show these to others, and not email addresses.
  pub names: store.Table<Text, UserName> = store.Table(),

  // By user id. Each belongs to that user.
  pub contacts: store.Table<Text, Private<Contact>, store.InMemory, ContactIndexes> = store.Table(),

  pub listings: store.Table<Text, Listing, store.InMemory, ListingIndexes> = store.Table(),

  // By listing id. Each belongs to the seller.
  pub lowest_prices: store.Table<Text, Private<Price>> = store.Table(),

  // Each of these belongs to the buyer. Sales are by listing id.
  pub offers: store.Table<OfferKey, Private<Offer>, store.InMemory, OfferIndexes> = store.Table(),
  pub sales: store.Table<Text, Private<Sale>, store.InMemory, SaleIndexes> = store.Table(),
  pub call_offs: store.Table<CallOffKey, Private<CallOff>, store.InMemory, CallOffIndexes> =
    store.Table(),

  // By the listing's id and then the reporter's. A report goes once a moderator has dealt with it.
  pub reports: store.Table<(Text, Text), Report> = store.Table(),
}

pub State is store.Tables

// Someone who is invited a second time already has their contact details.
pub fn State.add_person(edit self, id: Str, name: UserName, email: Str) {
  @names.put(id, name)
  if not @contacts.has(id) { @contacts.insert(id, Private(id, Contact { email })) }
}

// This counts disabled accounts and invitations too.
pub fn State.count_accounts_in_mailbox(self, address: Str) -> Int {
  @contacts.count_by(it => it.mailbox, addresses.mailbox_of(address))
}

pub fn State.ids_for_sale(self, seller_id: Str) -> List<Text> {
  @listings.all_with_key(it => it.seller_if_for_sale, seller_id).keys()
}

pub fn State.count_for_sale(self, seller_id: Str) -> Int {
  @listings.count_by(it => it.seller_if_for_sale, seller_id)
}

// Days are in UTC.
pub fn State.count_listed_that_day(self, seller_id: Str, at: Moment) -> Int {
  @listings.count_by(it => it.seller_and_day, (seller_id, time.date(at)))
}

// A purchase still counts once it's called off.
pub fn State.count_bought_that_day(self, buyer_id: Str, at: Moment) -> Int {
  @sales.count_by(it => it.buyer_and_day, (buyer_id, time.date(at)))
    + @call_offs.count_by(it => it.buyer_and_day, (buyer_id, time.date(at)))
}

pub fn State.tries_used(self, buyer_id: Str, listing_id: Str) -> Int {
  @offers.count_under((buyer_id, listing_id))
}

pub fn State.buyer_of(self, listing_id: Str) -> Text? { @sales.get(listing_id)?.owner }

pub fn State.is_former_buyer(self, user_id: Str, listing_id: Str) -> Bool {
  @call_offs.has((listing_id, user_id))
}

pub const database = saved_state.Database<State>.new()

// Users sign in with an email address that they've shown is theirs. Their session is in a cookie.
pub const store_options: saved_state.Options = saved_state.Options {
  members: members.Options {
    token_transport: :cookie,
    names: :confirmed_emails,
    // So that an admin who leaves can be removed by another. Any admin can then demote or disable
    // the rest.
    top_role: Role.admin.rank(),
  },
  // Anyone can join, so no one member may fill the disk.
  files: attachments.Options { max_bytes_per_owner: 500_000_000, max_files_per_owner: 3_000 },
}

pub State is saved_state.Stored {
  keeps_members = true
  keeps_jobs = true
  keeps_files = true
  staff_role = Role.moderator.rank()  // The lowest rank for an export that takes `Staff`.

  // This runs after every change, whichever mutation, job or sign-up made it. If a rule is broken,
  // nothing is saved. state.tests breaks each one on purpose.
  fn rules(before: State, after: State, edit tx: saved_state.Tx) {
    // A new table won't compile until it's listed here. rules.stet reads the others.
    State {
      names,
      contacts: _,
      listings: _,
      lowest_prices: _,
      offers: _,
      sales: _,
      call_offs: _,
      reports: _,
    } = after

    is_moderator = tx.role >= Role.moderator.rank()

    only_own_name = names.all_changes(before.names, (member_id, _, _) => member_id == tx.user_id)
    tx.guard_rule("only staff can set someone else's name", only_own_name or is_moderator)

    kept_contacts = tx.keeps_rule(
      "nobody can edit someone else's contact details",
      only_owners_edit_contacts(before, after, tx.user_id, is_moderator),
    )
    proved require kept_contacts

    // This is only guarded, since a proof can't see that withdrawing an invitation ends its
    // account.
    tx.guard_rule(
      "contact details are only removed with their account",
      accounts_keep_contacts(before, after, tx.members),
    )

    kept_mailboxes = tx.keeps_rule(
      "a mailbox doesn't get a second account",
      mailboxes_get_one_account(before, after, tx.user_id, tx.role >= Role.admin.rank()),
    )
    proved require kept_mailboxes

    kept_listings = tx.keeps_rule(
      "only its seller can change a listing",
      only_sellers_edit(before, after, tx.user_id),
    )
    proved require kept_listings

    kept_stock =
      tx.keeps_rule("nobody has too many items for sale", items_for_sale_are_limited(before, after))
    proved require kept_stock

    kept_pace = tx.keeps_rule(
      "nobody lists too many items in a day",
      new_listings_are_limited(before, after, tx.now),
    )
    proved require kept_pace

    kept_takedowns = tx.keeps_rule(
      "only a moderator can take a listing down or put it back",
      is_moderator or takedowns_are_unchanged(before, after),
    )
    proved require kept_takedowns

    kept_decisions = tx.keeps_rule(
      "a takedown names its moderator, and a seller can't undo another's",
      sellers_never_overrule(before, after, tx.user_id),
    )
    proved require kept_decisions

    kept_down = tx.keeps_rule(
      "a listing that's taken down can't be edited",
      takedowns_stop_edits(before, after),
    )
    proved require kept_down

    kept_prices = tx.keeps_rule(
      "only its seller can set a lowest price",
      only_sellers_set_prices(before, after, tx.user_id),
    )
    proved require kept_prices

    kept_fixed_prices = tx.keeps_rule(
      "a lowest price is fixed once its listing is sold or taken down",
      prices_are_fixed_if_sold_or_down(before, after),
    )
    proved require kept_fixed_prices

    kept_asking = tx.keeps_rule(
      "a lowest price is never above its asking price",
      asking_prices_always_buy(before, after),
    )
    proved require kept_asking

    kept_tries =
      tx.keeps_rule("nobody gets more than three tries", tries_are_limited(before, after))
    proved require kept_tries

    kept_offers = tx.keeps_rule(
      "an offer is the caller's own, on someone else's item that's for sale",
      offers_are_allowed(before, after, tx.user_id),
    )
    proved require kept_offers

    kept_good_offers = tx.keeps_rule(
      "an offer that reaches the lowest price buys the item",
      good_offers_buy(before, after),
    )
    proved require kept_good_offers

    kept_midpoint = tx.keeps_rule(
      "a sale is halfway between a good offer and the lowest price",
      sales_meet_in_the_middle(before, after),
    )
    proved require kept_midpoint

    kept_sold =
      tx.keeps_rule("a listing is only marked sold by a sale", only_sales_mark_sold(before, after))
    proved require kept_sold

    kept_sales = tx.keeps_rule("a sale only changes by ending, once", sales_only_end(before, after))
    proved require kept_sales

    kept_handovers = tx.keeps_rule(
      "a deal starts open, and only its seller can hand it over",
      only_sellers_hand_over(before, after, tx.user_id),
    )
    proved require kept_handovers

    kept_call_offs = tx.keeps_rule(
      "only its own people can call off a deal, and its record is true and final",
      call_offs_are_genuine(before, after, tx.user_id, tx.now),
    )
    proved require kept_call_offs

    kept_former_buyers = tx.keeps_rule(
      "a former buyer can't offer on that listing again",
      former_buyers_never_offer(before, after),
    )
    proved require kept_former_buyers

    kept_purchases = tx.keeps_rule(
      "nobody buys too many items in a day",
      purchases_are_limited(before, after, tx.now),
    )
    proved require kept_purchases

    kept_reports = tx.keeps_rule(
      "a report is its sender's own, and only a moderator can remove it",
      reports_are_genuine(before, after, tx.user_id, is_moderator),
    )
    proved require kept_reports

    kept_own_reports = tx.keeps_rule(
      "a seller can't remove the reports of their own listing",
      sellers_never_clear_reports(before, after, tx.user_id),
    )
    proved require kept_own_reports
  }
}
