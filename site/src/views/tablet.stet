// The panel that tells the story and takes the player's moves.
import ../game
import ./birth { Birth }
import ./dilemma { Dilemma, Outcome }
import ./funeral { Funeral }

pub view Tablet() {
  <div class="tablet">
    match game.current.stage {
      :born(dues) => <Birth dues={dues}/>
      :facing(matter) => <Dilemma matter={matter}/>
      :settled(memory, account) => <Outcome memory={memory} account={account}/>
      :dead(coming) => <Funeral coming={coming}/>
      :departed | :died_out(_) => <h2>"{game.living.name} has died"</h2>
    }
  </div>
}
