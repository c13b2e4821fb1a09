// The warning that the drawings aren't saved.
import page

// It lies over the header's tagline, so that it takes no room and can't shift the water. Once that
// has been scrolled away, it moves to an edge of the window that the water doesn't reach.
pub view Unsaved() {
  var is_afloat = false

  task follow_scrolling {
    await page.watch_rect(".tagline", box => @is_afloat = box is some(it) and it.y < 0.0)
  }

  <span class="unsaved" class.afloat={@is_afloat} role="alert">
    "Your changes aren't saved. A reload will lose them."
  </span>
}
