// What's being rowed: one of the twelve, one of the player's own, or a draft on trial.
import unicode
import ./charted { Charted }
import ./draft { Draft }
import ./game { Game }
import ./reaches { Reach }

pub type Venue = thames(Reach) | listed(Charted) | trial(Draft)

pub fn Venue.start(self) -> Game {
  match self {
    :thames(reach) => reach.start()
    :listed(reach) => Game(reach.plan.river())
    :trial(draft) => Game(draft.plan.river())
  }
}

pub fn Venue.title(self) -> Text {
  match self {
    :thames(reach) => reach.name
    :listed(reach) => reach.name
    :trial(draft) => unicode.trim(draft.name)
  }
}

// What a save knows it by. A player's own reach may have any name, even "Sunbury".
pub fn Venue.key(self) -> Text {
  match self {
    :thames(reach) => reach.name
    :listed(reach) => reach.plan.key()
    :trial(draft) => draft.plan.key()
  }
}
