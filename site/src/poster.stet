import browser
import ./game
import ./paint/bill
import ./paint/sheet { Sheet }

pub view Poster() {
  task paint {
    restart on sheet.spoiled, game.round.puzzle.act, game.shadow

    await next_draw()
    canvas = Sheet.open("poster") else return
    match game.shadow {
      some(shadow) => bill.paint_cells(canvas, game.round.puzzle.poster, shadow)
      none => bill.paint_dancer(canvas, game.round.puzzle.dancer)
    }
  }

  <figure class="poster">
    <canvas
      id="poster"
      role="img"
      aria-label={
        if game.is_lit {
          "The shadow, laid over the poster's cells"
        } else {
          "The dancer on the poster"
        }
      }
      on.mount={sheet.watch(element)}
    ></canvas>
    <figcaption>{game.round.puzzle.dancer.name}</figcaption>
  </figure>
}
