// What's on the stage as the player comes to a heap, or to the end of its reveal.
import ./acts { Act }
import ./link { Link }
import ./puzzle { Puzzle }
import ./round { Round }
import ./scorecard { Scorecard }

// The reveal has three parts: the camera pulls back, the lamp shows the player's shadow, and then
// it glides to the answer. After that the player may move the lit lamp for fun. After the last
// act comes the curtain call, where the dancers are bowing. From there, or by a link, a heap that
// has been tried can be explored again.
pub type Phase = studying | pulling_back | showing | gathering | exploring | bowing

pub data Scene { round: Round, phase: Phase, is_through_lamp: Bool = false }

// A show goes on from its first unmarked act, or else to the curtain call.
pub fn Scene.next_on(card: Scorecard) -> Scene {
  match card.next_act() {
    some(act) => Scene { round: Round(Puzzle(card.show, act)), phase: :studying }
    none => Scene { round: card.rounds[Int(Act.encore)], phase: :bowing }
  }
}

pub fn Scene.after_reveal(take round: Round) -> Scene {
  round.place_lamp(round.puzzle.answer)
  Scene { round, phase: :exploring }
}

// This is none if the linked heap is untried.
pub fn Scene.linked(link: Link, card: Scorecard) -> Scene? {
  Scene { round: try link.round_on(card), phase: :exploring, is_through_lamp: link.is_through_lamp }
}
