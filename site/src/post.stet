// Sending a reach by a link, and taking one in.
import browser
import router
import ./charted { Charted }
import ./link
import ./mooring
import ./notice
import ./play
import ./shelf { most_listed }
import ./shelf_state
import ./turns { Turn, in_turn }

live page_address: Text = router.url.cut('#').0

pub fn link_to(reach: Charted) -> Text { "{window.origin}{@page_address}#{link.write(reach)}" }

pub action open_link(fragment: Text) {
  queue if running

  if link.reach_in(fragment) is some(reach) {
    await in_turn(turn => take_in(turn, reach))
  } else {
    notice.say("This link doesn't hold a reach that can be rowed.")
  }

  // Once it's answered, the link leaves the address, so that neither a reload nor Back opens it
  // again.
  if router.fragment() == fragment { router.replace(Href.on_this_site(@page_address) else "/") }
}

fn take_in(turn: Turn, reach: Charted) {
  arrival = shelf_state.add(turn, reach) else {
    notice.say("Your list is full at {most_listed} reaches. Remove one, and open the link again.")
    return
  }

  play.visit(:listed(arrival.reach))
  mooring.pin()
}
