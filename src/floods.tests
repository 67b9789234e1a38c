// Anyone can join, so nothing that a member can pile up may stop the board or its moderators.
import server/scenarios { anonymous, move_clock }
import ../share/catalog { Details }
import ./account { signed_in }
import ./board { Search }
import ./main { play }
import ./people { invited }
import ./selling { Terms }

// Each of these characters takes four bytes.
fn largest_details() -> Details {
  Details { title: "Spam", description: "😀".repeat(2_000), area: "Docks", asking: 1 }
}

test "a member who has listed all that they can for ten days can still be disabled" with scenarios {
  set_time_limit(5m)
  play(() => {
    (ann, ann_id) = invited("ann")
    listing = Server.selling.create(Terms { details: largest_details(), lowest: 1 })
    for _ in 0..10 {
      for _ in 0..900 {
        if ann.post_call(listing).status() != 200 { break }
      }

      move_clock(24h)
    }

    expect anonymous().send(Server.board.browse(Search {})).total >= 1_000
    signed_in("admin").send(Server.people.set_disabled(ann_id, true))
    expect anonymous().send(Server.board.browse(Search {})).total == 0
  })
}
