// What the two people keep of a deal that was called off.
import locale
import ../../src/call_offs { Record }
import ./parts { dollars }

pub view CallOffRecords(records: List<Record>) {
  for i, record in records key i {
    <div class="card stack record">
      <hgroup>
        <h2>"Called off by {record.caller_name}"</h2>
        <p>{locale.date_time(record.at)}</p>
      </hgroup>
      <p class="reason well">{record.reason}</p>
      <p class="people muted">"{record.seller_name} had sold it to {record.buyer_name}."</p>
      <dl>
        <div><dt>"Seller's lowest"</dt><dd>{dollars(record.lowest)}</dd></div>
        <div><dt>"Sale price"</dt><dd>{dollars(record.price)}</dd></div>
        <div><dt>"Buyer's offer"</dt><dd>{dollars(record.offer)}</dd></div>
      </dl>
    </div>
  }
}
