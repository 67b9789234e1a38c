// What the two people keep of a deal that was called off.
import locale
import ../../src/call_offs { Record }
import ./figures { Figures }

pub view CallOffRecords(records: List<Record>) {
  for i, record in records key i {
    <div class="card stack record">
      <hgroup>
        <h2>"Called off by {record.caller_name}"</h2>
        <p>{locale.date_time(record.at)}</p>
      </hgroup>
      <p class="reason well">{record.reason}</p>
      <p class="people muted">"{record.seller_name} had sold it to {record.buyer_name}."</p>
      <Figures lowest={record.lowest} price={record.price} offer={record.offer}/>
    </div>
  }
}
