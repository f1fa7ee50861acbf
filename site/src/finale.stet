// The curtain call: the show's five shadows side by side, which gather into their dancers.
import browser
import ./copying
import ./flow
import ./light { Light }
import ./motion { animate }
import ./paint/bill
import ./paint/sheet { Sheet }
import ./preferences
import ./rail { Spot }
import ./round { Round }
import ./scorecard { most_points }
import ./standings

table review(total: Int) -> Str {
  425..=500 => "A standing ovation"
  325..=424 => "Bravo!"
  200..=324 => "Warm applause"
  75..=199  => "Polite applause"
  else      => "A puzzled silence"
}

pub view Finale() {
  var shows_dancers = false

  // At 0 each lamp is where the player stood it, and at 1 where the sculptor did.
  var gathered = 0.0

  task gather {
    restart on @shows_dancers

    from = @gathered
    to = if @shows_dancers { 1.0 } else { 0.0 }
    await animate(1.6 * (to - from).abs(), progress => @gathered = from + (to - from) * progress)
  }

  total = standings.card.total()

  <section class="finale" aria-label="Curtain call">
    <hgroup>
      <h2 tabindex="-1" autofocus>{review(total)}</h2>
      <p>
        "You scored {total} of {most_points} in show {standings.card.show}. Your best is {max(total, preferences.best_total)}."
      </p>
      if standings.was_played_before {
        <p>"This show has been played before, and its first tries stand."</p>
      }
    </hgroup>
    <div class="segmented" role="group" aria-label="Whose shadows">
      <button aria-pressed={not @shows_dancers} on.click={@shows_dancers = false}>
        "Your shadows"
      </button>
      <button aria-pressed={@shows_dancers} on.click={@shows_dancers = true}>
        "The sculptor's"
      </button>
    </div>
    <div class="cameos">
      for i, round in standings.card.rounds key i { <Cameo round={round} gathered={@gathered}/> }
    </div>
    <p class="invitation">"Choose a picture to look at its heap again."</p>
    <div class="actions">
      <button on.click={copy_challenge()}>"Copy a challenge"</button>
      <button class="primary" on.click={flow.start_show()}>"Start a new show"</button>
    </div>
  </section>
}

view Cameo(round: Round, gathered: F64) {
  // "Your shadows" are from the very spots that were marked, and the sculptor's from the answers.
  claim before bill.paint_cameo(_, heap, lamp) {
    identical(heap, round.puzzle.heap)
      and (if gathered == 0.0 { round.mark is some(mark) and lamp == Light.at(mark.spot) })
      and (if gathered == 1.0 { lamp == Light.at(round.puzzle.answer) })
  }

  // On the way, the lamp doesn't stray outside the box that has those two spots as its corners.
  claim before bill.paint_cameo(_, _, lamp) {
    if 0.0 <= gathered <= 1.0 and round.mark is some(mark) {
      any spot: Spot {
        lamp == Light.at(spot) and spot.is_between(mark.spot, round.puzzle.answer)
      }
    }
  }

  task paint {
    restart on sheet.spoiled, gathered, round.mark

    await next_draw()
    canvas = Sheet.open("cameo-{round.puzzle.act.name}") else return
    mark = round.mark else return
    bill.paint_cameo(
      canvas,
      round.puzzle.heap,
      Light.at(mark.spot.toward(round.puzzle.answer, gathered)),
    )
  }

  name = round.puzzle.dancer.name

  <figure>
    <button
      class="plain"
      aria-label="Look again at {name}"
      on.click={flow.look_again(round.puzzle.act)}
    >
      <canvas
        id="cameo-{round.puzzle.act.name}"
        role="img"
        aria-label="The shadow for {name}"
        on.mount={sheet.watch(element)}
      ></canvas>
    </button>
    <figcaption>{name} " " <b>{round.points()}</b></figcaption>
  </figure>
}

fn copy_challenge() {
  boast = "I scored {standings.card.total()} of {most_points} in Shadow of the Junk Pile. Try the same heaps: "
  notice = "Copied your score, and a link to these five heaps."
  copying.copy_link("?show={standings.card.show}", notice, preface: boast)
}
