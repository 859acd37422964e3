// Choosing which hotel to work at.
import icons { Icon }
import widgets/dialog
import ./career
import ./game
import ./rules/hotel { Seed }
import ./rules/surprise

pub view HotelChooser() {
  var is_open = false

  fn open() {
    game.halt()
    @is_open = true
  }

  <button class="ghost" on.click={open()}>
    <Icon name={icons.snowflake}/>
    "Hotel No. {career.season.building.seed}"
  </button>
  if @is_open { <HotelDialog on.close={@is_open = false}/> }
}

view HotelDialog(on.close) {
  var number: Seed? = career.season.building.seed

  fn move_to(seed: Seed) {
    await game.change_hotel(seed)
    await on.close()
  }

  fn deal() {
    choices = surprise.choices(career.season.building.seed)
    await move_to(choices[Random.below(choices.size)])
  }

  <dialog.Dialog aria-label="Work at another hotel" on.close={on.close()}>
    <h2>"Work at another hotel"</h2>
    <p>
      "Each number is its own hotel, and always melts the same way. "
      "Send a friend this page’s address, and they can race the same thaw. Your times here are kept."
    </p>
    <form on.submit={if @number is some(seed) { await move_to(seed) }}>
      <label>"Hotel number" <input inputmode="numeric" value={edit @number}/></label>
      <footer>
        <button type="button" class="ghost" on.click={on.close()}>"Cancel"</button>
        <button type="button" on.click={await deal()}>"Surprise me"</button>
        <button class="primary" disabled={@number is none}>"Go there"</button>
      </footer>
    </form>
  </dialog.Dialog>
}
