// One listing, as the person who's looking may see it.
import server/backend { Now, User }
import ../share/catalog { Item }
import ../share/pricing { Price }
import ./access
import ./account
import ./call_offs { Record }
import ./deals { Deal }
import ./moderation { TakedownNotice }
import ./rows { Listing, Status }
import ./state { State }

// What only the seller is shown.
pub data SellerFacts { lowest: Price, refused_count: Int }

// What the person who's looking is to the listing. A buyer's `obstacle` says why they can't offer.
pub type Viewer =
  | visitor
  | seller(SellerFacts)
  | buyer(obstacle: Text?)
  | former_buyer(obstacle: Text)
  | in_deal(Deal)

pub data ListingPage {
  item: Item,
  seller_name: Text,
  listed_at: Moment,
  status: Status,
  takedown: TakedownNotice?,
  viewer: Viewer = :visitor,
  may_report: Bool = false,
  may_moderate: Bool = false,
  may_take_down: Bool = false,
  my_offers: List<Price> = [],
  call_offs: List<Record> = [],
}

export query get(user: User?, db: State, now: Now, id: Text) -> ListingPage by anyone {
  claim succeeds
    == (db.listings.row(id) is some(saved)
      and access.is_readable(db, user.map(member => access.Asker(member)), id, saved))
  claim if succeeds { db.listings.row(id)?.item(id) == result.item }

  // What a moderator has taken down never reaches a visitor, or a member who has no part in it.
  // This writes out a member's rank, 0, so that a slip in roles.stet can't let every member in.
  claim if succeeds and db.listings.row(id) is some(saved) and saved.takedown is not none {
    user is some(member)
      and (member.role > 0
        or member.id == saved.seller_id
        or db.sales.row(id)?.owner == member.id
        or db.call_offs.row((id, member.id)) is not none)
  }

  claim if succeeds and user is some(member) {
    deals.is_right_deal(db, member, id, if result.viewer is :in_deal(deal) { deal } else { none })
  }

  claim if succeeds and user is some(member) {
    every record in result.call_offs { call_offs.is_own_record(db, member, id, record) }
  }

  claim if succeeds and user is none { result.viewer is :visitor and result.call_offs.is_empty() }

  // The lowest price that a seller is shown is the one that offers are held to.
  claim if succeeds and result.viewer is :seller(facts) {
    state.held_in(db.lowest_prices.row(id)) == facts.lowest
  }

  listing = access.listing_to_read(db, user, id)
  var page = ListingPage {
    item: listing.item(id),
    seller_name: account.name_of(db, listing.seller_id),
    listed_at: listing.listed_at,
    status: listing.status(),
    takedown: moderation.notice_for(id, listing),
  }

  member = user else return page
  page.my_offers = access.own_offers(db, member, id).map(offer => offer.amount)
  page.call_offs = call_offs.records_for(db, member, id)
  page.may_report = access.may_report(member, listing)
  page.may_moderate = access.is_moderator(member.role)
  page.may_take_down = page.may_moderate and access.may_take_down(member.id, listing)
  page.viewer = viewer_of(db, member, id, listing, now)
  page
}

fn viewer_of(db: State, user: User, id: Str, listing: Listing, now: Moment) -> Viewer {
  if deals.find(db, user, id) is some(deal) { return :in_deal(deal) }
  if seller_facts(db, user, id) is some(facts) { return :seller(facts) }
  match access.offer_obstacle(db, user, id, listing, now) {
    some(obstacle) if db.is_former_buyer(user.id, id) => :former_buyer(obstacle)
    obstacle => :buyer(obstacle)
  }
}

// Returns none for anyone but the seller.
pub fn seller_facts(db: State, user: User, id: Str) -> SellerFacts? {
  lowest = try access.lowest_price(db, user, id)
  accepted_count = db.call_offs.count_under(id) + if db.sales.has(id) { 1 } else { 0 }
  SellerFacts { lowest, refused_count: db.offers.count_by(it => it.listing, id) - accepted_count }
}
