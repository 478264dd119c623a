// A run of the real main on pump-1, as a value that a test can draw.
import server/scenarios { Peers, run_command }
import ./helpers { PageIndex }
import ./pumps { Pumps, pump_command }

with Peers = Pumps {}

// A push from one version to the next, or its undo, which may stop at a page.
pub data Run {
  from: Version,
  is_undo: Bool,
  is_forced: Bool = false,  // This means nothing in a push.
  refused_page: PageIndex? = none,
  is_stored: Bool = false,
  verified_drops: [DropCount; 4]? = none,  // With --verify, how many writes each page doesn't keep.
}

pub type DropCount = Int where 0 <= it <= 3
pub type Version = Int where 1 <= it <= 2

pub fn Run.command(self) -> Text {
  undo = if not @is_undo { "" } else if @is_forced { "--undo --force " } else { "--undo " }
  verify = if @verified_drops is none { "" } else { "--verify " }
  pump_command(@from, @from + 1, "{undo}{verify}pump-1")
}

// Returns what pump-1's line says of it. The pump doesn't keep its first write to `dropped_page`.
pub fn Run.carry_out(self, dropped_page: Int? = none) -> Text {
  Peers.refused_page = @refused_page
  Peers.stores_refused_page = @is_stored
  Peers.drops.clear()
  if dropped_page is some(page) { Peers.drops.push(page) }
  if @verified_drops is some(counts) {
    for page, count in counts { Peers.drops.grow_by(count, page) }
  }

  run_command(@command()).stdout.lines()[0].trim_prefix("pump-1: ")
}
