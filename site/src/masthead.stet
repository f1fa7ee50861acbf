// The bar along the top, with the points for each act.
import icons { Icon }
import ./acts { Act }
import ./game
import ./help { Help }
import ./preferences
import ./standings

pub view Masthead() {
  var shows_help = false

  <header>
    <h1>"Shadow of the Junk Pile"</h1>
    <ol class="acts" aria-label="Acts">
      for act in Act.all {
        <li aria-current={if act == game.round.puzzle.act and game.phase is not :bowing { "step" }}>
          <span>{act.title}</span>
          " "
          <b>
            if standings.card.rounds.get(Int(act)) is some(round) {
              "{round.points()}"
            } else {
              "–"
            }
          </b>
        </li>
      }
    </ol>
    <p class="total">"Total " <b>{standings.card.total()}</b></p>
    <div class="tools">
      <SoundSwitch/>
      <button
        class="ghost icon"
        aria-label="How to play"
        data-tip="How to play"
        on.click={@shows_help = true}
      >
        <Icon name={icons.circle_question_mark}/>
      </button>
    </div>
  </header>
  if @shows_help { <Help on.close={@shows_help = false}/> }
}

view SoundSwitch() {
  <button
    class="ghost icon"
    aria-label={if preferences.has_sound { "Turn the sound off" } else { "Turn the sound on" }}
    data-tip="Sound"
    on.click={preferences.set_sound(not preferences.has_sound)}
  >
    <Icon name={if preferences.has_sound { icons.volume_2 } else { icons.volume_x }}/>
  </button>
}
