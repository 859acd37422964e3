// Keeps the game and the page's address in step. An address names a hotel, and may carry a
// challenge after its #.
import router
import ./career
import ./current_challenge
import ./game
import ./rules/challenge { Challenge }

fn has_challenge() -> Bool { challenge.is_in(router.fragment()) }

// A link that names no hotel isn't judged on some other one's ice.
fn linked_challenge() -> Challenge? {
  if career.is_at_linked_hotel() {
    challenge.read(router.fragment(), career.mornings)
  } else {
    none
  }
}

// The browser doesn't load the page again for Back, or for a link that differs only after its #.
task follow_address {
  open_address()
  loop {
    await Window.wait_for(["popstate"])
    is_plain = not current_challenge.is_on and not has_challenge()
    is_open_already = is_plain and game.phase != :loading and career.is_at_linked_hotel()
    if not is_open_already { open_address() }
  }
}

action open_address() {
  restart if running

  game.begin_loading()
  await career.open_hotel()
  game.pick_up_season()
  if not has_challenge() { return }
  match linked_challenge() {
    some(found) => game.take_up(found)
    none => current_challenge.refuse_link()
  }
}

// Outside a challenge the address names just the hotel, so that it can be sent to a friend.
task name_hotel_in_address {
  run while game.phase != :loading and not current_challenge.is_on
  restart on career.season.building.seed

  router.replace("?hotel={career.season.building.seed}")
}
