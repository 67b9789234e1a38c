// Members report listings, and moderators go through them.
import calls { Seen }
import extra/data_table { Query, ServerPage }
import server/backend { Now, Staff, Tx, User }
import ../share/catalog { Item }
import ./access
import ./account
import ./paging { Page }
import ./rows { Reason, Report }
import ./state { State }
import ./takedowns { TakenDown }

// A second report of the same listing replaces the member's first.
export mutation send(user: User, edit db: State, now: Now, id: Text, reason: Reason) {
  if not access.may_report(user, access.listing_to_read(db, user, id)) {
    fail calls.forbidden("You can't report your own listing, or one that's already down.")
  }

  db.reports.put((id, user.id), Report { reason, at: now })
}

pub data Complaint { reporter_name: Text, reason: Text, at: Moment }
pub data Reported { item: Item, seller_name: Text, complaints: List<Complaint> }

export query waiting_count(staff: Staff, db: State) -> Int { reported_ids(db, staff).size }

const listings_per_page = 20

// Any more are shown once these have been dismissed.
const reports_per_card = 20

export query waiting(staff: Staff, db: State, page: Int) -> Page<Reported> {
  paging.page_of(reported_ids(db, staff), page, listings_per_page, id => reported(db, staff, id))
}

fn reported_ids(db: State, staff: Staff) -> List<Text> {
  var ids = List<Text>()
  for row in db.reports.all() {
    (id, _) = row.key()
    if ids.last() != id { ids.push(id) }
  }

  ids.filter(id => access.may_handle_reports(db, staff.id, id))
}

fn reported(db: State, staff: Staff, id: Str) -> Reported {
  listing = access.listing_to_moderate(db, staff, id)
  shown = db.reports.all().under(id).limit(reports_per_card).to_list()
  complaints = shown.map((((_, reporter_id), report)) => Complaint {
    reporter_name: account.name_of(db, reporter_id),
    reason: report.reason,
    at: report.at,
  })

  Reported {
    item: listing.item(id),
    seller_name: account.name_of(db, listing.seller_id),
    complaints,
  }
}

// This takes what the moderator saw, so that a report which has just come isn't dismissed unread.
export mutation dismiss(staff: Staff, edit db: State, edit tx: Tx, seen: Seen<Reported>) {
  id = seen.value.item.id
  if not access.may_handle_reports(db, tx.user_id, id) {
    fail calls.forbidden("It's your own listing, so any reports of it are for another moderator.")
  }

  if db.reports.count_under(id) == 0 { return }
  seen.check_unchanged(reported(db, staff, id))
  _ = db.reports.remove_range(:under(id), limit: reports_per_card)
}

// This is exported from here because a call's address has its file's name, and mustn't change.
export query taken_down(staff: Staff, db: State, query: Query) -> ServerPage<TakenDown> {
  takedowns.search(db, staff, query)
}
