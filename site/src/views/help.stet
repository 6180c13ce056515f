// How to play, and what each finish takes.
import widgets/dialog
import widgets/shortcuts
import ../keys
import ../picture/glaze
import ../rules/finish { Finish }
import ../rules/market
import ./orders { range_of }
import ./pot_picture { PotPicture }

pub view Help(on.close) {
  <dialog.Dialog class="help" aria-label="How to play" on.close={on.close()}>
    <h2 tabindex="-1" autofocus>"How to play"</h2>
    <p>
      "Each pot has been ordered in a certain finish. Bring its heat and its ash into the frames on "
      "its gauges before the wood runs out. Neither ever goes down."
    </p>
    <ul class="chart" aria-label="Finishes">
      for finish in Finish.all {
        <li>
          <PotPicture form={:vase} record={glaze.sample(finish)} pixels={180}/>
          <strong>{finish.label}</strong>
          <small>"Heat {range_of(finish.heat)}"</small>
          <small>
            if finish.is_spoiled() { "Any ash" } else { "Ash {range_of(finish.ash)}" }
          </small>
        </li>
      }
    </ul>
    <div class="sections">
      <div>
        <h3>"Throwing"</h3>
        <p>
          "Point between the shelves, press and hold, and let go as the ring crosses your mark. A red "
          "ring means that the stick would chip a pot or fall outside. To back out, let go outside "
          "the picture. Steady hand takes away the timing."
        </p>
        <h3>"The draft"</h3>
        <p>
          "A stick burns where it stops. Its heat is strongest just uphill, and its ash falls a shelf "
          "or two further on. Behind a big jar or a tall urn there's half the heat and no ash."
        </p>
        <h3>"At dawn"</h3>
        <p>
          "A pot fetches {market.ordered_price} coins as ordered, {market.other_price} in another "
          "finish, and nothing if it's raw or slumped. A chip halves its price."
        </p>
        <h3>"Stacking"</h3>
        <p>
          "Until you throw or stop stoking, choose Stack the kiln, and drag the pots where you like. A "
          "shelf holds three, at least 10 centimeters apart, and a pot that's marked in red would go "
          "back. The shade shows what's straight behind a large pot. Put them back restores the "
          "night's own stack, and Done goes back to throwing."
        </p>
        <p>
          "Let a pot go on another, and the two change places, even on a full shelf. They stay where "
          "they were if one is too wide for the other's place."
        </p>
        <p>
          "Your own stack may leave no way to fill every order, and it earns stars in a row of its "
          "own. Starting the night again keeps it."
        </p>
      </div>
      <div>
        <h3>"Keys"</h3>
        <shortcuts.Sheet commands={keys.commands}/>
        <h3>"Keys for stacking"</h3>
        <shortcuts.Sheet commands={keys.stacking_commands}/>
      </div>
    </div>
    <footer><button class="primary" on.click={on.close()}>"Back to the kiln"</button></footer>
  </dialog.Dialog>
}
