import codec
import test_tabs { BrowserTab, css, in_row }
import server/scenarios { anonymous, becomes_true, count_writes_containing, kill, start, wait }
import ./helpers { add_photo, joined, list_item, offer_on, signed_in, upload }
import ./listings
import ./main { play }
import ./moderation
import ./sample_pictures { jpeg, png, red_dot, Sample }

with scenarios

const unfit = "A photo has to be a JPEG or PNG of up to 1,400 pixels a side."

fn photo_ids(id: Str) -> List<Text> { anonymous().send(Server.listings.get(id)).item.photo_ids }

// The width and the height of a saved JPEG. This doesn't ask pictures.stet, which let it in.
fn size_at(address: Str) -> (Int, Int) {
  saved = anonymous().get(address).bytes()
  frame = saved.find_bytes([0xff, 0xc0]) else panic("a canvas makes a baseline JPEG")
  (some(width), some(height)) =
    (saved.be16(frame + 7), saved.be16(frame + 5)) else panic("it has a whole header")
  (Int(width), Int(height))
}

test "anyone can see a photo, even after a restart, until its listing is taken down" {
  play(() => {
    ann = joined("ann")
    lamp = list_item(ann, "Lamp")
    add_photo(ann, lamp)
    kill()
    start([])
    address: Text = "/photos/{lamp}/{photo_ids(lamp)[0]}"
    expect anonymous().get(address).status() == 200

    admin = signed_in("admin")
    admin.send(Server.moderation.take_down(lamp, "Spam"))
    statuses =
      [anonymous(), joined("bo"), ann, admin].map(client => Int(client.get(address).status()))
    expect statuses == [404, 404, 200, 200]
  })
}

test "a listing takes up to six pictures, and only from its seller" {
  play(() => {
    (ann, bo) = (joined("ann"), joined("bo"))
    lamp = list_item(ann, "Lamp")
    expect add_photo(bo, lamp) fails e and e.kind is :forbidden
    expect upload(ann, lamp, "<script>") fails e and e.message == unfit
    for _ in 0..6 { add_photo(ann, lamp) }
    expect add_photo(ann, lamp) fails e and e.message == "A listing can have up to 6 photos."
    first = copy photo_ids(lamp)[0]
    expect bo.send(Server.photos.remove(lamp, first)) fails e and e.kind is :forbidden
    expect bo.send(Server.photos.move(lamp, first, none)) fails e and e.kind is :forbidden
  })
}

test "only a JPEG or a PNG of 1 to 1,400 pixels a side is taken" {
  gif = codec.from_base64("R0lGODlhAQABAIAAAAAAAP///yH5BAEAAAAALAAAAAABAAEAAAIBRAA7")
    else panic("that's base64")
  taken = [
    png(1_400, 1_400),
    red_dot(),
    jpeg(1_400, 1_050),
    jpeg(1_400, 1_050, is_progressive: true),
  ]
  refused = [
    png(20_000, 20_000),
    png(1_401, 1),
    png(1, 1_401),
    png(0, 1),
    jpeg(1_401, 900),
    concat([red_dot()[..8], "and then a good deal of junk"]),
    concat([jpeg(1, 1)[..40]]),
    gif,
    List<u8>(),
  ]

  play(() => {
    ann = joined("ann")
    lamp = list_item(ann, "Lamp")
    for bytes in taken { upload(ann, lamp, bytes) }
    ids = photo_ids(lamp)
    for bytes in refused {
      expect upload(ann, lamp, bytes) fails e and e.message == unfit
    }

    expect ids.size == 4 and photo_ids(lamp) == ids
    expect count_writes_containing("IHDR") > 0 and count_writes_containing("deal of junk") == 0
  })
}

test "a listing gets a photo just if the picture's own size fits" (samples: List<Sample>) {
  set_time_limit(5m)
  play(() => {
    ann = joined("ann")
    lamp = list_item(ann, "Lamp")
    for sample in samples {
      if sample.fits() {
        upload(ann, lamp, sample.bytes())
        expect photo_ids(lamp) is [_]
        ann.send(Server.photos.remove(lamp, photo_ids(lamp)[0]))
      } else {
        expect upload(ann, lamp, sample.bytes()) fails e and e.message == unfit
      }

      expect photo_ids(lamp).is_empty()
    }
  })
}

test "a buyer gets the item in the photos that they saw" {
  play(() => {
    (ann, bo) = (joined("ann"), joined("bo"))
    lamp = list_item(ann, "Lamp")
    stale = offer_on(lamp, 90)
    add_photo(ann, lamp)
    expect bo.send(stale) fails e and e.code == "changed_elsewhere"
    _ = bo.send(offer_on(lamp, 90))
    expect ann.send(Server.photos.remove(lamp, photo_ids(lamp)[0])) fails e
      and e.message.contains("has sold")
  })
}

test "a photo that's been removed can't be moved, and one that's moved before it goes last" {
  play(() => {
    ann = joined("ann")
    vase = list_item(ann, "Vase")
    for _ in 0..3 { add_photo(ann, vase) }
    [a, b, c] = photo_ids(vase) else panic("there are three")
    ann.send(Server.photos.remove(vase, b))
    expect ann.send(Server.photos.move(vase, b, a)) fails e
      and e.message == "That photo has been removed."
    expect photo_ids(vase) == [a, c]
    ann.send(Server.photos.move(vase, a, b))
    expect photo_ids(vase) == [c, a]
  })
}

test "a seller adds, reorders and removes photos, and the first is on the board" with test_tabs {
  set_time_limit(2m)
  play(() => {
    ann = joined("ann")
    lamp = list_item(ann, "Lamp")
    tab = ann.open_tab("/listings/{lamp}")
    tab.add_file("a.png", "image/png", concat([red_dot(), "taken at 12 Elm Street"]))
    tab.add_file("notes.txt", "text/plain", "Not a picture")
    tab.drop_files(css(".drop-zone"), ["a.png", "notes.txt", "a.png"])
    expect becomes_true(20s, () => tab.count(css(".strip img")) == 2)
    expect tab.has_text(css(".uploads"), "can't be read as a picture")
    [first, second] = photo_ids(lamp) else panic("there are two")
    expect not ann.get("/photos/{lamp}/{first}").contains("Elm Street")

    tab.click("Show photo 2")
    expect tab.attribute(css(".frame img"), "src") == "/photos/{lamp}/{second}"

    tab.press_in(css(".thumbnails li:first-child button:first-child"), "space")
    tab.press("arrowright")
    tab.press("space")
    expect photo_ids(lamp) == [second, first]
    expect ann.open_tab("/").attribute(css(".cards img"), "src") == "/photos/{lamp}/{second}"
    tab.click("Remove photo 1")
    expect photo_ids(lamp) == [first]
  })
}

test "the page shrinks a large picture to a size that the server takes" with test_tabs {
  set_time_limit(2m)
  play(() => {
    ann = joined("ann")
    lamp = list_item(ann, "Lamp")
    tab = ann.open_tab("/listings/{lamp}")
    tab.add_file("large.jpg", "image/jpeg", jpeg(3_000, 2_000))
    tab.drop_files(css(".drop-zone"), ["large.jpg"])
    expect becomes_true(20s, () => tab.count(css(".thumbnails img")) == 1)
    expect size_at("/photos/{lamp}/{photo_ids(lamp)[0]}") == (1_400, 933)
  })
}

// ## The order of photos

// These tests tell photos apart by their widths, as they were saved.
fn saved_widths(id: Str) -> List<Int> {
  photo_ids(id).map(photo_id => size_at("/photos/{id}/{photo_id}").0)
}

fn wait_for_uploads(tab: BrowserTab) {
  expect becomes_true(60s, () => tab.count(css(".uploads li:not([data-stage=failed])")) == 0)
}

test "photos that are added together keep their order, though the first is largest" with test_tabs {
  set_time_limit(2m)
  play(() => {
    ann = joined("ann")
    lamp = list_item(ann, "Lamp")
    tab = ann.open_tab("/listings/{lamp}")
    tab.add_file("1.jpg", "image/jpeg", jpeg(4_032, 3_024))
    for number in 2..=6 {
      tab.add_file("{number}.jpg", "image/jpeg", jpeg(u16(198 + number), 150))
    }

    tab.drop_files(css(".drop-zone"), ["1.jpg", "2.jpg", "3.jpg", "4.jpg", "5.jpg", "6.jpg"])
    wait_for_uploads(tab)
    expect saved_widths(lamp) == [1_400, 200, 201, 202, 203, 204]
    tab.visit("/")
    expect size_at(tab.attribute(css(".cards img"), "src") else "").0 == 1_400
  })
}

test "the first photos that fit are kept, and one that can't be read stops none" with test_tabs {
  set_time_limit(2m)
  play(() => {
    ann = joined("ann")
    lamp = list_item(ann, "Lamp")
    for width in 1..=u16(4) { upload(ann, lamp, jpeg(width, 1)) }
    tab = ann.open_tab("/listings/{lamp}")
    tab.add_file("A.jpg", "image/jpeg", jpeg(4_032, 3_024))
    tab.add_file("B.jpg", "image/jpeg", "Not a picture")
    tab.add_file("C.jpg", "image/jpeg", jpeg(200, 150))
    tab.add_file("D.jpg", "image/jpeg", jpeg(201, 150))
    tab.drop_files(css(".drop-zone"), ["A.jpg", "B.jpg", "C.jpg", "D.jpg"])
    wait_for_uploads(tab)
    expect saved_widths(lamp) == [1, 2, 3, 4, 1_400, 200]
    [unread, extra] = tab.texts(css(".uploads li")) else panic("two were refused")
    expect unread.contains("B.jpg") and unread.contains("can't be read as a picture")
    expect extra.contains("D.jpg") and extra.contains("A listing can have up to 6 photos.")
  })
}

type Chosen = small | medium | large | unreadable
type Batch = List<Chosen> where 1 <= it.size <= 4
type Network = steady | slow_at_first | losing_a_request | losing_a_reply

// The second batch is dropped while the first may still be on its way.
test "a listing gets the first photos that can be read, in order" (
  first: Batch,
  second: Batch,
  network: Network,
) with test_tabs {
  set_time_limit(5m)
  play(() => {
    ann = joined("ann")
    lamp = list_item(ann, "Lamp")
    tab = ann.open_tab("/listings/{lamp}")
    var names = List<Text>(), readable = List<Int>()
    for i, chosen in first + second {
      width = u16(100 + i)
      names.push("{i}.jpg")
      tab.add_file(names[i], "image/jpeg", match chosen {
        :small => jpeg(width, 1)
        :medium => jpeg(width, 1_400)
        :large => jpeg(width * 3, 1_400 * 3)
        :unreadable => concat(["Not a picture"])
      })

      if chosen is not :unreadable { readable.push(width) }
    }

    tab.set_network(
      match network {
        :steady => :ok
        :slow_at_first => :late_request(5s)
        :losing_a_request => :lost_request(1)
        :losing_a_reply => :lost_reply(1)
      },
      optional: true,
    )
    tab.drop_files(css(".drop-zone"), names[..first.size].map(name => name[..]))
    tab.drop_files(css(".drop-zone"), names[first.size..].map(name => name[..]))
    wait_for_uploads(tab)
    readable.truncate(6)
    expect saved_widths(lamp) == readable
    expect tab.count(css(".uploads li")) == names.size - readable.size
  })
}

// Drops five small photos, whose widths are their numbers.
fn drop_five(tab: BrowserTab) {
  for number in 1..=u16(5) { tab.add_file("{number}.jpg", "image/jpeg", jpeg(number, 1)) }
  tab.drop_files(css(".drop-zone"), ["1.jpg", "2.jpg", "3.jpg", "4.jpg", "5.jpg"])
}

test "after an outage, photos keep their order whichever is tried again first" with test_tabs {
  set_time_limit(2m)
  play(() => {
    ann = joined("ann")
    lamp = list_item(ann, "Lamp")
    tab = ann.open_tab("/listings/{lamp}")
    tab.set_network(:offline)
    drop_five(tab)
    wait(5m)
    tab.set_network(:ok)
    tab.click(in_row("2.jpg", "Remove"))
    for name in ["5.jpg", "3.jpg", "1.jpg", "4.jpg", "3.jpg", "4.jpg", "5.jpg"] {
      if tab.has_text(css(".drop-zone"), name) { tab.click(in_row(name, "Try again")) }
      wait_for_uploads(tab)
    }

    expect saved_widths(lamp) == [1, 3, 4, 5] and tab.count(css(".uploads li")) == 0
  })
}

test "each photo that's waiting is listed, and canceling one stops no other" with test_tabs {
  set_time_limit(2m)
  play(() => {
    ann = joined("ann")
    lamp = list_item(ann, "Lamp")
    tab = ann.open_tab("/listings/{lamp}")
    tab.set_network(:late_request(20s))
    drop_five(tab)
    expect tab.count(css(".uploads li")) == 5
    for name in ["2.jpg", "5.jpg"] { tab.click(in_row(name, "Cancel")) }
    wait_for_uploads(tab)
    expect saved_widths(lamp) == [1, 3, 4]
  })
}
