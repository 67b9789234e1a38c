// A listing's photos, one at a time, to swipe through and zoom in on.
import extra/zoomable { Zoomable }
import ../../share/catalog { Item }
import ./parts { Cover }

pub view Gallery(item: Item) {
  var chosen: Size = 0
  live count = item.photo_ids.size

  // The seller may remove the chosen photo meanwhile.
  live shown = if @chosen < @count { @chosen } else { 0 }

  if item.photo_ids.get(@shown) is some(photo_id) {
    <div class="frame">
      <Zoomable
        label="Photos"
        fills={true}
        index={@shown}
        count={@count}
        on.swipe={@chosen = value}
      >
        <img src="/photos/{item.id}/{photo_id}" alt="{item.details.title}, photo {@shown + 1}"/>
      </Zoomable>
    </div>
  } else {
    <div class="no-photo"><Cover item={item}/></div>
  }
  if @count > 1 {
    <div class="strip">
      for i, photo_id in item.photo_ids key photo_id {
        <button
          class="plain"
          aria-label="Show photo {i + 1}"
          aria-pressed={i == @shown}
          on.click={@chosen = i}
        >
          <img src="/photos/{item.id}/{photo_id}" alt=""/>
        </button>
      }
    </div>
  }
}
