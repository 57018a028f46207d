// A garden in which Ann looks after the founders A and B, and Bo after C and D. Each can bear two
// crosses, and Ann has proposed A × D, and then B × C.
import ./board
import ./test_garden { withdrawal }
import ./three_founders { Trio, three_founders }

pub fn four_founders() -> Trio {
  trio = three_founders()
  trio.give("B", trio.ann)
  trio.give("C", trio.bo)
  trio.add("D", "founder", trio.bo)
  trio.propose(trio.ann, "A", "D")
  trio.propose(trio.ann, "B", "C")
  trio
}

// Ann calls off A × D.
pub fn withdraw_first(trio: Trio) {
  trio.ann.client.send(withdrawal(trio.ann.client.send(Server.board.list())[0].terms))
}

// Where each of this season's crosses stands.
pub fn standings(trio: Trio) -> List<Text> {
  trio.geneticist.send(Server.board.list()).map(cross => "{cross.title}: {cross.explanation}")
}
