// What's kept from one visit to the next. All of a player's tabs share it.
import json { Json }
import ./journey { Hideout, Tally, first_hideout, levels_per_descent }

pub data Progress {
  hideout: Hideout = first_hideout,
  tally: Tally = Tally {},
  owes_ending: Bool = false,
}

pub Progress is Json

// Another tab may have gone deeper, and its progress is then the one to keep.
pub fn Progress.reach_checkpoint(edit self, hideout: Hideout, tally: Tally) {
  spec was = old @hideout.depth()
  spec is_ninth = hideout.depth() > 0 and hideout.depth() % 9 == 0

  // A ninth checkpoint earns its ending, even if another tab has been there and seen its own.
  claim if hideout.depth() > was or (hideout.depth() == was and is_ninth) {
    self == Progress { hideout, tally, owes_ending: is_ninth }
  } else {
    identical(self, old self)
  }

  // No checkpoint takes her back up, or takes an ending away unless it's deeper.
  claim @hideout.depth() >= was
  claim if old @owes_ending { @owes_ending or @hideout.depth() > was }

  if hideout.depth() > @hideout.depth() { self = Progress { hideout, tally } }
}
