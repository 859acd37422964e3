// Sending the morning's best run to a friend.
import browser
import storage
import widgets/dialog
import ./game
import ./rules/challenge { Challenge, longest_name, name_from }
import ./rules/run { Run }
import ./thumb_button { ThumbButton }
import ./wording { date, seconds }

live saved_name = storage.slot("name", "")

pub view ChallengeButton(best: Run) {
  var is_open = false

  <ThumbButton on.press={@is_open = true}>"Challenge a friend"</ThumbButton>
  if @is_open {
    <ChallengeDialog best={best} on.close={@is_open = false}/>
  }
}

view ChallengeDialog(best: Run, on.close) {
  live unsigned = Challenge.of("", best.trail, game.morning)

  <dialog.Dialog aria-label="Challenge a friend" on.close={on.close()}>
    <h2>"Challenge a friend"</h2>
    if @unsigned is some(judged) {
      <LinkForm unsigned={judged} on.close={on.close()}/>
    } else {
      <p role="alert">
        "This run can’t be sent. Its saved trail has been edited, and goes too fast or too near a wall. "
        "It’s still your record."
      </p>
      <footer><button on.click={on.close()}>"Close"</button></footer>
    }
  </dialog.Dialog>
}

view LinkForm(unsigned: Challenge, on.close) {
  var name: Text = name_from(@saved_name.value)
  var notice = ""
  var page = "{window.origin}{window.location.pathname}"
  live link = link_to(@page, unsigned.signed(name_from(@name)))

  fn rename(typed: Str) {
    @name = name_from(typed)
    @saved_name.set(@name)
    @notice = ""
  }

  fn copy_link() {
    is_copied = await Clipboard.write(@link)
    @notice = if is_copied { "Copied." } else { "The browser refused, so copy the link by hand." }
  }

  <form class="link-form" on.submit={await copy_link()}>
    <p>
      "Your {seconds(unsigned.ticks())} s on {date(unsigned.run.shift.day)} will be their ghost."
    </p>
    <label>
      "Your name"
      <input
        autofocus
        dir="auto"
        placeholder="Up to {longest_name} characters"
        value={@name}
        on.input={rename(value)}
      />
    </label>
    <label>"Link" <input id="link" readonly value={@link} on.focus={select_link()}/></label>
    <footer>
      <p role="status">{@notice}</p>
      <button type="button" class="ghost" on.click={on.close()}>"Close"</button>
      <button class="primary">"Copy link"</button>
    </footer>
  </form>
}

fn select_link() { document.element("input#link").select() }

// The run follows the #, so it never goes to a server, which might refuse so long an address.
fn link_to(page: Str, sent: Challenge) -> Text {
  "{page}?hotel={sent.run.shift.seed}#{sent.fragment()}"
}
