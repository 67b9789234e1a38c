// The rows that the server saves. state.stet has their tables.
import server/store
import ../share/catalog { Details }

pub type Status = on_sale | withdrawn | sold

// The public side of an item. Its lowest price is kept in a table of its own.
pub data Listing { seller_id: Text, details: Details, listed_at: Moment, status: Status = :on_sale }

// Whether it's on the board, and takes offers.
pub fn Listing.is_open(self) -> Bool { @status is :on_sale }

pub data ListingIndexes { seller: store.Index<Text>, open: store.Index<Moment> }

pub ListingIndexes is store.Indexes<Text, Listing> {
  fn add_keys(edit self, _id: Text, listing: Listing) {
    @seller.add(listing.seller_id)
    if listing.is_open() { @open.add(listing.listed_at) }
  }
}
