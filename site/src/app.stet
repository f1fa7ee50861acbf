import widgets/toasts
import widgets/tooltips
import ./bookmark
import ./caption { Caption }
import ./copying
import ./finale { Finale }
import ./game
import ./keys
import ./light { Light }
import ./masthead { Masthead }
import ./paint/lamp_view { paint_through_lamp }
import ./paint/scrap { Painter }
import ./paint/studio { paint_studio }
import ./panel { Panel }
import ./poster { Poster }
import ./round { Round }
import ./sound
import ./speaker { Speaker, WebAudio }
import ./stage { Stage }

// Nothing picks a show without asking whether it's remembered.
claim never uses Random except [bookmark.pick_new_show]

// These are the only two views of a heap's pieces. One keeps off the winning direction, and the
// other needs a marked try.
claim never uses Painter.paint except [paint_studio, paint_through_lamp]

// Whether pieces line up is only worked out as a try is marked.
claim never uses Light.lines_up except [Round.switch_on]

// Every note goes through the one function that asks whether the sound is on.
claim never uses Speaker.play except [sound.pluck]

// Everything is copied by one action, which has one notice at a time.
claim never uses Clipboard except [copying.copy_link]

with Speaker = WebAudio {}

view Page() {
  <main class="page dark" on.keydown={keys.press(event)}>
    <Masthead/>
    if game.phase is :bowing {
      <Finale/>
    } else {
      <div class="stage"><Stage/></div>
      <Caption/>
      <div class="bill"><Poster/></div>
      <Panel/>
    }
    <toasts.ToastList/>
    <tooltips.Tooltips/>
  </main>
}
