// What's kept from one visit to the next. All of a player's tabs share it.
import json { Json }
import ./journey { Hideout, Tally, first_hideout }

pub data Progress {
  hideout: Hideout = first_hideout,
  tally: Tally = Tally {},
  owes_ending: Bool = false,
}

pub Progress is Json

// Another tab may have gone deeper, and its progress is then the one to keep.
pub fn Progress.reach_checkpoint(edit self, hideout: Hideout, tally: Tally) {
  spec was = old @hideout.depth()
  spec is_ninth = hideout.depth() > 0 and hideout.depth() % 9 == 0

  // A ninth checkpoint earns its ending, even if another tab has been there and seen its own.
  claim if hideout.depth() > was or (hideout.depth() == was and is_ninth) {
    self == Progress { hideout, tally, owes_ending: is_ninth }
  } else {
    identical(self, old self)
  }

  // No checkpoint takes her back up, or takes an ending away unless it's deeper.
  claim @hideout.depth() >= was
  claim if old @owes_ending { @owes_ending or @hideout.depth() > was }

  depth = hideout.depth()
  if depth > @hideout.depth() or (depth == @hideout.depth() and hideout.ends_a_descent()) {
    self = Progress { hideout, tally, owes_ending: hideout.ends_a_descent() }
  }
}

// Call this as a closing screen is shown. An ending that another tab has earned since stays owed.
pub fn Progress.settle_ending(edit self, hideout: Hideout, tally: Tally) {
  claim @hideout == old @hideout and @tally == old @tally
  claim @owes_ending == (old @owes_ending and (hideout != @hideout or tally != @tally))

  if hideout == @hideout and tally == @tally { @owes_ending = false }
}
