// The panel that tells the story and takes the player's moves.
import ../game
import ./birth { Birth }
import ./dilemma { Dilemma, Outcome }
import ./ending { ColdHearth, Departure }
import ./funeral { Funeral }
import ./hearing { Heard, Hearing }

pub view Tablet() {
  <div class="tablet">
    match game.current.stage {
      :born(dues) => <Birth dues={dues}/>
      :facing(matter) => <Dilemma matter={matter}/>
      :settled(memory, account) => <Outcome memory={memory} account={account}/>
      :hearing(bequest) => <Hearing bequest={bequest}/>
      :heard(bequest, account) => <Heard bequest={bequest} account={account}/>
      :dead(coming) => <Funeral coming={coming}/>
      :left(account) => <Departure leaving={account}/>
      :departed => <Departure leaving={none}/>
      :died_out(account) => <ColdHearth account={account}/>
    }
  </div>
}
