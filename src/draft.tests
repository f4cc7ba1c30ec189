import random

import /tests/samples { Request, cramped_sample }
import ./network { Network }
import ./placement { place }
import ./walker { Walker }

fn legends_of(network: Network, joins: Joins) -> List<Bool> {
  line = network.main
  joins.stretches(line.route.length()).map(stretch => place(network, line, stretch).1 is not none)
}

test "a draft narrows just when no page would lose its legend" (seed: u64) {
  for offset in 0..16 {
    Request { path, options } = cramped_sample(seed *% 16 +% u64(offset))
    network = Network.new(path, options)
    walker = Walker.new(network.main)
    joins = walker.even_out(
      walker.turn_pages(network.main, walker.extend(options.overlap, none, 0))
    ).joins
    var steps = joins.narrower_overlaps(network.main), rng = random.new(seed)
    var draft = Draft.new(Trials.new(network, network.main), joins, steps)
    rng.shuffle(edit steps)
    for overlap in steps + steps {
      if overlap > draft.joins.overlap { continue }
      before = legends_of(network, draft.joins)
      var keeps_all = true
      for page, has_legend in legends_of(network, Joins { ..joins, overlap }) {
        if before[page] and not has_legend { keeps_all = false }
      }

      expect draft.narrow_to(overlap) == keeps_all
    }
  }
}
