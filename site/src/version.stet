// The pie that's on show, and the baker's own design, which is the one that's saved. A pie from a
// link only becomes their own once they change something other than its longest piece.
import ./design { Design, PieceCm }
import ./matching
import ./pie { Pie }

pub type Version {
  pub readonly pie: Frozen<Pie>,
  pub readonly own: Design,
  pub readonly has_no_room: Bool = false,
  // The pie is a bare one, which is only there until their own has been woven.
  pub readonly is_stand_in: Bool = false,
  is_from_link: Bool = false,
}

// A search for room would freeze the page as it opens, so a design that needs one gets a stand-in.
pub fn Version.at_opening(take own: Design) -> Version {
  if Pie.at_first_try(own) is some(found) { return Version.of_saved(own, found) }
  Version { own, is_stand_in: true, pie: Frozen.of(Pie.bare()) }
}

pub fn Version.of_saved(take own: Design, take found: Pie?) -> Version {
  Version { own, has_no_room: found is none, pie: Frozen.of(found else Pie.bare()) }
}

pub fn Version.of_change(take after: Pie) -> Version {
  claim result.own == result.pie.design and not result.is_from_link

  Version { own: after.design, pie: Frozen.of(after) }
}

pub fn Version.with_link(self, take linked: Pie) -> Version {
  claim result.own == @own and result.is_from_link

  Version { ..self, pie: Frozen.of(linked), is_from_link: true }
}

// The crossing is one of the pie that was clicked on. Returns none if it has gone since.
pub fn Version.with_flip(self, clicked: Pie, crossing: Size) -> Version? {
  found = try matching.counterpart(clicked.landmarks(), crossing, @pie.landmarks())
  var after: Pie = @pie
  after.flip(found)
  Version.of_change(after)
}

pub fn Version.with_no_flips(self) -> Version {
  var after: Pie = @pie
  after.unflip_all()
  Version.of_change(after)
}

pub fn Version.with_longest_piece(self, cm: PieceCm) -> Version {
  claim result.pie.design == Design { ..@pie.design, longest_piece_cm: cm }
  claim result.own.longest_piece_cm == if @is_from_link { @own.longest_piece_cm } else { cm }
  claim result.is_from_link == @is_from_link

  // Whatever is on show, getting it ready to print never costs the baker their own pie.
  claim Design { ..result.own, longest_piece_cm: @own.longest_piece_cm } == @own

  var after: Pie = @pie
  after.set_longest_piece(cm)
  own = if @is_from_link { @own } else { Design { ..@own, longest_piece_cm: cm } }
  Version { ..self, own, pie: Frozen.of(after) }
}
