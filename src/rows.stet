// The rows that the server saves. state.stet has their tables.
import time
import server/backend_uploads { SavedFile }
import server/private_rows { Private }
import server/store
import ../share/catalog { Details, Item }
import ../share/pricing { Price }
import ./addresses

// A form shows the message that follows each `where`.
pub type UserName = Text
  where not it.is_blank() and it.char_count() <= 100, "Enter a name of up to 100 characters."

pub type Phone = Text where it.char_count() <= 30, "Enter a phone number of up to 30 characters."
pub type ContactNote = Text where it.char_count() <= 200, "Keep the note to 200 characters."

pub data Contact { email: Text, phone: Phone = "", note: ContactNote = "" }

// This isn't unique, since older accounts may share a mailbox, and so may one from ADMIN_EMAIL.
pub data ContactIndexes { mailbox: store.Index<Text> }

pub ContactIndexes is store.Indexes<Text, Private<Contact>> {
  fn add_keys(edit self, _id: Text, stored: Private<Contact>) {
    mailbox = addresses.mailbox_of(stored.read_for_index(@mailbox).email)
    @mailbox.add(mailbox)
  }
}

pub type Reason = Text
  where not it.is_blank() and it.char_count() <= 300, "Give a reason, in up to 300 characters."

pub data Report { reason: Reason, at: Moment }
pub data Takedown { moderator_id: Text, reason: Reason, at: Moment }

pub data Photo { id: Text, file: SavedFile }

// How far the seller has got. A takedown leaves this alone, so that it can be undone.
pub type Stage = on_sale | withdrawn | sold

// The public side of an item. Its lowest price is kept in a table of its own.
pub data Listing {
  seller_id: Text,
  details: Details,
  photos: List<Photo> = [],
  listed_at: Moment,
  stage: Stage = :on_sale,
  takedown: Takedown? = none,
}

// What people are told of a listing.
pub type Status = on_sale | withdrawn | sold | taken_down

pub fn Listing.status(self) -> Status {
  if @takedown is not none { return :taken_down }
  match @stage {
    :on_sale => :on_sale
    :withdrawn => :withdrawn
    :sold => :sold
  }
}

// Whether it's on the board, and takes offers.
pub fn Listing.is_for_sale(self) -> Bool {
  // The rules and the code both call this, so only this claim would notice a mistake in it.
  claim result == (@stage is :on_sale and @takedown is none)

  @status() is :on_sale
}

pub fn Listing.item(self, id: Str) -> Item {
  // The claims about replies call this too, so none of those would notice a mistake in it.
  claim result.id == id and result.details == @details
  claim result.photo_ids == @photos.map(photo => copy photo.id)

  Item { id, details: @details, photo_ids: @photos.map(photo => copy photo.id) }
}

pub data ListingIndexes {
  seller: store.Index<Text>,
  seller_if_for_sale: store.Index<Text>,
  seller_and_day: store.Index<(Text, time.Date)>,
  for_sale: store.Index<Moment>,
  taken_down: store.Index<Moment>,
}

pub ListingIndexes is store.Indexes<Text, Listing> {
  fn add_keys(edit self, _id: Text, listing: Listing) {
    @seller.add(listing.seller_id)
    @seller_and_day.add((listing.seller_id, time.date(listing.listed_at)))
    if listing.is_for_sale() { @seller_if_for_sale.add(listing.seller_id) }
    if listing.is_for_sale() { @for_sale.add(listing.listed_at) }
    if listing.takedown is some(takedown) { @taken_down.add(takedown.at) }
  }
}

// The buyer's id, the listing's id, and which of the buyer's tries it was, counting from 1.
pub type OfferKey = (Text, Text, Int)

pub data Offer { amount: Price, made_at: Moment }

pub data OfferIndexes { listing: store.Index<Text> }

pub OfferIndexes is store.Indexes<OfferKey, Private<Offer>> {
  fn add_keys(edit self, key: OfferKey, _offer: Private<Offer>) { @listing.add(key.1) }
}

// A deal that stands. It's open until it's handed over.
pub data Sale {
  try_number: Int,
  lowest: Price,
  offer: Price,
  price: Price,
  sold_at: Moment,
  is_handed_over: Bool = false,
}

pub data SaleIndexes { buyer_and_day: store.Index<(Text, time.Date)> }

pub SaleIndexes is store.Indexes<Text, Private<Sale>> {
  fn add_keys(edit self, _id: Text, stored: Private<Sale>) {
    day = time.date(stored.read_for_index(@buyer_and_day).sold_at)
    @buyer_and_day.add((stored.owner, day))
  }
}

// The listing's id and the former buyer's.
pub type CallOffKey = (Text, Text)

// The record of a deal that was called off. Its sale has moved here, so the listing can sell again.
pub data CallOff {
  sale: Sale,
  caller_id: Text,
  partner_id: Text,
  reason: Reason,
  at: Moment,
  earlier_count: Int,  // This puts a listing's records in order, whatever the clock has done.
}

pub data CallOffIndexes {
  buyer_and_day: store.Index<(Text, time.Date)>,
  caller: store.Index<Text>,
  partner: store.Index<Text>,
}

pub CallOffIndexes is store.Indexes<CallOffKey, Private<CallOff>> {
  fn add_keys(edit self, _key: CallOffKey, stored: Private<CallOff>) {
    day = time.date(stored.read_for_index(@buyer_and_day).sale.sold_at)
    @buyer_and_day.add((stored.owner, day))
    @caller.add(copy stored.read_for_index(@caller).caller_id)
    @partner.add(copy stored.read_for_index(@partner).partner_id)
  }
}
