// Tries and purchases are counted by account, so a mailbox gets only one.
import error
import ./state { State }

// Call this in the change that adds the account, which is undone if it fails. By then someone who
// is joining has given their code, so a stranger can't use it to look for members.
pub fn check_alone_in_mailbox(db: State, address: Str) {
  claim succeeds == (db.count_accounts_in_mailbox(address) <= 1)

  if db.count_accounts_in_mailbox(address) > 1 {
    fail error.bad_request("That mailbox already has an account.")
  }
}
