import widgets/dialog
import widgets/shortcuts
import ./keys

pub view Help(on.close) {
  <dialog.Dialog class="help dark" aria-label="How to play" on.close={on.close()}>
    <h2 tabindex="-1" autofocus>"How to play"</h2>
    <p>"Lit from just one spot, this heap casts the dancer on the poster."</p>
    <ol>
      <li>
        <b>"Turn the heap"</b>
        " by dragging it. Your view never reaches the winning spot, "
        "but the pieces gather as you get closer."
      </li>
      <li>
        <b>"Chalk up to three pieces"</b>
        " that you think will line up. A click or tap chalks one, and another rubs it out. "
        "Or step through the hanging pieces with Q and E, and press C. It's free."
      </li>
      <li>
        <b>"Stand the lamp"</b>
        " on the chart, where you think they'd all come together. Its height matters too."
      </li>
      <li>
        <b>"Switch it on."</b>
        " You get one try for each of the five heaps, which fixes your chalk. The verdict says where "
        "your lamp stood, and which chalked pieces line up: from the sculptor's spot, their shadows "
        "share a cell."
      </li>
      <li>
        <b>"Look through the lamp"</b>
        " afterwards, with the switch on the stage or V. Move the lamp, and see the scrap hide the "
        "pale dancer. At the curtain call, each picture opens its heap again."
      </li>
      <li>
        <b>"Copy this view"</b>
        ", beside that switch, gives a link to keep or pass on. "
        "It opens for anyone who has tried that heap."
      </li>
    </ol>
    <p>
      "Your shadow gains a cell for each cell of the dancer that it covers, and loses one for each "
      "that it spills outside. Do as well as the sculptor's shadow, from any spot, for 100 points."
    </p>
    <shortcuts.Sheet commands={keys.commands}/>
    <footer><button class="primary" on.click={on.close()}>"Got it"</button></footer>
  </dialog.Dialog>
}
