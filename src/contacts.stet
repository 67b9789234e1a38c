// A member's own contact details.
import calls { Edit }
import server/backend { User }
import server/private_rows { Private }
import ./access
import ./rows { Contact, ContactNote, Phone }
import ./state { State }

// What a member can add to their account's email address.
pub data Extras { phone: Phone, note: ContactNote }

pub data MyContact { email: Text, extras: Extras }

export query mine(user: User, db: State) -> MyContact {
  saved = access.own(user, db.contacts.get(user.id)) else panic("every account has a contact")
  MyContact { email: saved.email, extras: Extras { phone: saved.phone, note: saved.note } }
}

export mutation update(user: User, edit db: State, change: Edit<Extras>) -> Extras {
  saved = mine(user, db)
  extras = change.over(saved.extras)
  contact = Contact { email: saved.email, phone: extras.phone, note: extras.note }
  db.contacts.put(user.id, Private(user.id, contact))
  extras
}
