// How an item is described. All of this is public. A form shows the message after each `where`.
import calls
import ./pricing { Price }

pub const max_photos = 6

// In pixels. The page shrinks a photo to this, and the server refuses a larger one.
pub const max_photo_side = 1_400

// Disabling a member takes down all that they have for sale, which has to fit in one change.
pub const max_for_sale = 1_000

// Listings are kept for good, so this limits how fast one member can fill the server.
pub const max_listed_a_day = 200

// A sale takes no payment, so this limits how fast one member can empty the board.
pub const max_bought_a_day = 10

pub table Category | label: Str {
  furniture        | "Furniture"
  home             | "Home & garden"
  electronics      | "Electronics"
  sports           | "Bikes & sports"
  music            | "Music"
  clothing         | "Clothing"
  kids             | "Kids"
  books            | "Books & games"
  tools            | "Tools"
  other            | "Other"
}

pub table Condition | label: Str {
  unused            | "New"
  like_new          | "Like new"
  good              | "Good"
  worn              | "Well used"
  broken            | "For parts"
}

pub type Title = Text
  where not it.is_blank() and it.char_count() <= 80, "Enter a title of up to 80 characters."

pub type Description = Text
  where it.char_count() <= 2_000, "Keep the description to 2,000 characters."

pub type Area = Text
  where not it.is_blank() and it.char_count() <= 60, "Enter an area of up to 60 characters."

pub data Details {
  title: Title,
  description: Description = "",
  category: Category = :other,
  condition: Condition = :good,
  area: Area,
  asking: Price,
}

// All that a buyer goes by. An offer brings it back, and doesn't count if any of it has changed.
pub data Item { key id: Text, details: Details, photo_ids: List<Text> }

// Without this, a slip of the finger could cost a buyer far more than the seller was asking.
pub fn Item.check_offer(self, amount: Price) {
  claim succeeds == (amount <= @details.asking)

  if amount > @details.asking {
    fail calls.invalid(
      "That's more than the asking price, which is enough to buy it. You haven't used a try.",
      field: "amount",
    )
  }
}
