// Sending a shower to someone, and opening one that was sent. The drawings go in the part of the
// link after "#", which never reaches a server.
import browser
import icons { Icon }
import router
import widgets/dialog { Dialog }
import widgets/toasts
import ./guests
import ./keys
import ./packing
import ./studio

// A test's browser never refuses to copy, so a test of that provides its own.
pub port Copier {
  write(text: Str) within forever -> copied | refused
}

pub data BrowserCopier {}

pub BrowserCopier is Copier {
  fn write(self, text: Str) -> Copier.write {
    if await Clipboard.write(text) { :copied } else { :refused }
  }
}

const too_much = "That link holds too much to rain: more than {packing.most_link_strokes.with_commas()} strokes and dots."

live packed = router.fragment()

task open_link {
  restart on @packed

  guests.leave_link()
  if @packed.is_empty() { return }
  match packing.unpack(@packed) {
    none => toasts.show("That link is damaged. It may have been cut short.", kind: :error)
    some(sketches) if not packing.fits_a_link(sketches) => toasts.show(too_much, kind: :error)
    some(sketches) => {
      studio.welcome(sketches)

      // Once someone turns to their own drawings, a reload should bring back those.
      await until guests.current is none
      router.replace("#")
    }
  }
}

pub view ShareButton() {
  var uncopied: Text? = none

  fn copy_link() {
    if not packing.fits_a_link(studio.sketches) {
      toasts.show("Nothing was copied. {too_much}", kind: :error)
      return
    }

    (address, _) = window.location.href.cut('#')
    link = "{address}#{packing.pack(studio.sketches)}"
    if await Copier.write(link) is :copied {
      toasts.show(
        "Link copied. Whoever opens it will see these drawings in the rain.",
        kind: :success,
      )
    } else {
      @uncopied = link
    }
  }

  <button class="ghost" disabled={studio.is_sketching} on.click={await copy_link()}>
    <Icon name={icons.link}/>"Copy link"
  </button>
  if @uncopied is some(link) {
    <Dialog aria-label="Link" on.close={@uncopied = none} on.keydown={keys.undo_or_redo(event)}>
      <label>
        "This browser wouldn't copy the link, so here it is." <input readonly value={link}/>
      </label>
      <footer><button on.click={@uncopied = none}>"Done"</button></footer>
    </Dialog>
  }
}
