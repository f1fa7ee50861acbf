// How the page opens, going by its address and by what the browser remembers.
import widgets/toasts
import ./acts { Act }
import ./address
import ./bookmark
import ./link { Link }
import ./motion
import ./old_show
import ./scene { Scene }
import ./scorecard { Scorecard }

pub data Opening {
  card: Scorecard,
  // The acts at which a remembered try has replaced one from the tab's old show.
  overruled: List<Act>,
  scene: Scene,
  // The link to a view that led to that scene, if one did.
  followed: Link?,
}

// This never changes. The other files take their first values from it.
pub var start = open()

fn open() -> Opening {
  show = address.linked_show()
  var card = old_show.card_for(show) else Scorecard(show else bookmark.pick_new_show())
  overruled = card.merge(bookmark.tries_of(card.show))
  if address.linked_view() is some(link) and Scene.linked(link, card) is some(scene) {
    Opening { scene, followed: link, card, overruled }
  } else {
    Opening { scene: Scene.next_on(card), followed: none, card, overruled }
  }
}

task arrive_by_link {
  wanted = address.linked_view() else return
  if @start.followed is not none { return motion.scroll_to_stage() }

  // The link may have the winning spot in it, and a later reload shouldn't jump to its heap.
  address.use_plain_link(wanted.show)
  words = "You haven't tried the {wanted.act.name}'s heap yet. Open that link again once you have."
  toasts.show(words, duration: 10s)
}
