// A listing's photos. The page shrinks each one before it sends it.
import calls
import error
import server/backend { After, Request, Tx, User }
import server/backend_uploads { SavedFile }
import server/http
import ../share/catalog { max_photo_side, max_photos }
import ./access
import ./pictures
import ./rows { Photo }
import ./selling
import ./state { database, State }

type NewPhoto { listing_id: Text, photo: calls.Upload<3_000_000> }
  claim pictures.is_fit_to_show(@photo.bytes)

NewPhoto is backend_uploads.Change {
  fn save(self, user: User, edit db: State, edit tx: Tx, file: SavedFile) {
    claim selling.keeps_all_terms(old db, db)

    var listing = access.listing_to_change(db, user, @listing_id)
    if listing.photos.size >= max_photos {
      fail calls.invalid("A listing can have up to {max_photos} photos.")
    }

    listing.photos.push(Photo { id: tx.new_id(), file })
    db.listings.put(@listing_id, listing)
  }
}

// The picture is checked before the change, so one that's refused is never written to disk.
export mutation add(_user: User, id: Text, photo: calls.Upload<3_000_000>) -> After<NewPhoto, ()> {
  if not pictures.is_fit_to_show(photo.bytes) {
    fail calls.invalid(
      "A photo has to be a JPEG or PNG of up to {max_photo_side.with_commas()} pixels a side."
    )
  }

  After(NewPhoto { listing_id: id, photo })
}

export mutation remove(user: User, edit db: State, id: Text, photo_id: Text) {
  claim selling.keeps_all_terms(old db, db)

  var listing = access.listing_to_change(db, user, id)
  listing.photos.retain(photo => photo.id != photo_id)
  db.listings.put(id, listing)
}

// Puts a photo in front of the one whose id is `before`, or else last.
export mutation move(user: User, edit db: State, id: Text, photo_id: Text, before: Text?) {
  claim selling.keeps_all_terms(old db, db)

  var listing = access.listing_to_change(db, user, id)
  from = listing.photos.find_where(photo => photo.id == photo_id)
    else fail calls.not_found("That photo has been removed.")
  moved = listing.photos.remove(from)
  to = listing.photos.find_where(photo => photo.id == before) else listing.photos.size
  listing.photos.insert(to, moved)
  db.listings.put(id, listing)
}

pub fn send(
  who: http.IfSignedIn<Text>,
  edit out: http.Stream,
  request: Request,
  id: Str,
  photo_id: Str,
) {
  asker = who.caller.map(caller => access.Asker { id: caller.id, rank: caller.role })
  file =
    database.read(request, db => access.photo(db, asker, id, photo_id)) else fail error.not_found()
  backend_uploads.send_unchecked(request, database.upload_folder(), file, edit out)
}
