// Sending a reach by a link, and taking one in.
import browser
import router
import ./charted { Charted }
import ./link
import ./notice
import ./own_reaches
import ./play
import ./shelf { most_listed }

live page_address: Text = router.url.cut('#').0

pub fn link_to(reach: Charted) -> Text { "{window.origin}{@page_address}#{link.write(reach)}" }

pub fn open_link(fragment: Str) {
  // The link leaves the address, so that neither a reload nor Back opens it again.
  router.replace(Href.on_this_site(@page_address) else "/")
  reach = link.reach_in(fragment)
    else return notice.say("This link doesn't hold a reach that can be rowed.")
  _ = own_reaches.add(reach)
  if own_reaches.shelf.find(reach.plan) is some(listing) {
    play.visit(:listed(listing.reach))
  } else {
    notice.say("Your list is full at {most_listed} reaches. Remove one, and open the link again.")
  }
}
