// Where a seller adds, orders and removes a listing's photos.
import browser
import calls
import icons { Icon }
import uploads
import extra/sortable { Sortable }
import ../../share/catalog { Item, max_photo_side, max_photos }
import ../../src/photos

pub view PhotoEditor(item: Item) {
  <uploads.DropZone class="card stack" on.files={for file in value { add_photo(item.id, file) }}>
    <hgroup>
      <h2>"Photos"</h2>
      <p>"Drop up to {max_photos} here. The first one goes on the board."</p>
    </hgroup>
    if not item.photo_ids.is_empty() { <Thumbnails item={item}/> }
    <uploads.UploadList group={item.id}/>
    <uploads.FileButton
      accept="image/*"
      disabled={item.photo_ids.size >= max_photos}
      on.files={for file in value { add_photo(item.id, file) }}
    >
      <Icon name={icons.image_plus}/>
      "Add photos"
    </uploads.FileButton>
  </uploads.DropZone>
}

view Thumbnails(item: Item) {
  <Sortable
    class="thumbnails"
    items={item.photo_ids}
    id={photo_id => copy photo_id}
    name={photo_id => name_of(item, photo_id)}
    label="Photos in order"
    flow={:across}
    on.move={Server.photos.move(item.id, value.id, value.before)}
  >
    view row(photo_id) {
      <img src="/photos/{item.id}/{photo_id}" alt="" draggable="false"/>
      <button
        class="ghost icon small"
        aria-label="Remove {name_of(item, photo_id)}"
        on.click={await Server.photos.remove(item.id, photo_id)}
      >
        <Icon name={icons.trash_2}/>
      </button>
    }
  </Sortable>
}

fn name_of(item: Item, photo_id: Str) -> Text {
  "photo {(item.photo_ids.find(photo_id) else 0) + 1}"
}

action add_photo(listing_id: Text, file: File) {
  overlap if running

  _ = await uploads.send(file, () => await send_in_order(listing_id, file), group: listing_id)
}

// The queue works on several files at once, and a small one is shrunk sooner than a large one.
fn send_in_order(listing_id: Str, file: File) {
  photo = await shrink(file)
  await until not stages_ahead_of(file).any(stage => stage is :sending | :canceling)

  // Waiting for one of these could leave the queue no room to try it again.
  if stages_ahead_of(file).any(stage => stage is :waiting | :failed(_, true)) {
    fail calls.unreachable("An earlier photo hasn't been sent. Try that one again, or remove it.")
  }

  await Server.photos.add(listing_id, photo)
}

// How far the files that were added to its listing before this one have got, if they aren't saved.
fn stages_ahead_of(file: File) -> List<uploads.Stage> {
  own = uploads.queue.first_where(it => it.file == file) else return []
  uploads.queue.filter(it => it.group == own.group and it.id < own.id).map(it => copy it.stage)
}

// Drawing a photo afresh also drops its metadata, which may say where the seller lives.
fn shrink(file: File) -> File {
  picture = await window.create_image_bitmap(file) catch _ { fail unreadable() }
  side = max(max_photo_side, max(picture.width, picture.height))
  width = max(1, picture.width * max_photo_side / side)
  height = max(1, picture.height * max_photo_side / side)

  canvas = OffscreenCanvas(width, height)
  pen = canvas.get_context("2d") else panic("a new canvas has a 2D context")
  pen.fill_style = "white"  // A JPEG can't be transparent.
  pen.fill_rect(0, 0, width, height)
  pen.draw_image(picture, 0, 0, width, height)
  jpeg = await canvas.convert_to_blob(quality: 0.82, type: "image/jpeg") catch _ {
    fail unreadable()
  }

  File([jpeg], "photo.jpg", type: "image/jpeg")
}

fn unreadable() -> calls.CallError {
  calls.invalid("That file can't be read as a picture. Try a JPEG or a PNG.")
}
