// A table's column of prices. It sorts by the amount, and its cells show the amount in dollars, by
// which the search also finds them.
import fields
import extra/data_table { Column }
import ../../share/pricing { Usd }
import ./parts { dollars }

// A table sorts and searches only by its rows' fields, so a row holds each price in both forms.
pub data ShownPrice { amount: Usd, text: Text }

pub fn ShownPrice.new(amount: Usd) -> ShownPrice { ShownPrice { amount, text: dollars(amount) } }

// `field` names a ShownPrice in the row, which may be optional.
pub fn price_column(field: Str, label: Str) -> Column {
  data_table.column("{field}.amount", label, also_shows: ["{field}.text"])
}

// What a row shows in the column that has this `field`, or none unless that's a column of prices.
pub fn price_text<T: fields.Fields + Copy>(row: T, field: Str) -> Text? {
  name: Text = "{try field.strip_suffix(".amount")}.text"
  fields.map_values([row], [name], found => found.first_where(it => it.name == name)?.text)[0]
}
