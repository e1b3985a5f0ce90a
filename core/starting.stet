// Chooses each frame's head start, which is how long before it's due that it's started.
import ./history { History }
import ./planning { Settings }
import ./rates { Nanoseconds }
import ./rules { Terms, count_misses, head_start_after, longest_cost, stretch_after }

// A stretch can grow to this many times the length that was set.
const max_growth = 16

// It's only told a frame's cost once that frame has had its head start.
internal type Starter {
  lead: Nanoseconds,
  pub readonly margin: Nanoseconds?,
  longest_stretch: Int,
  stretch: Stretch,
  // What the next frame gets.
  pub readonly head_start: Nanoseconds,
  pub readonly misses: Int = 0,
}
  claim @stretch.most_needed <= @head_start <= @lead

// The frames of a stretch so far. `most_needed` is the head start that the heaviest calls for.
type Stretch { length: Int, made: Int = 0, most_needed: Nanoseconds = 0, has_miss: Bool = false }

// Whether its answers are those that the rules give for these costs.
internal spec fn Starter.matches(self, terms: Terms, costs: [Nanoseconds]) -> Bool {
  opaque

  claim if result {
    @head_start <= terms.lead() and @margin == terms.settings.margin
  }

  claim if result { @head_start == head_start_after(terms, costs) }
  claim if result { @misses == count_misses(terms, costs) }

  @lead == terms.lead()
    and @margin == terms.settings.margin
    and @longest_stretch == max_growth * terms.settings.stretch
    and @head_start == head_start_after(terms, costs)
    and @misses == count_misses(terms, costs)
    and if @margin is some(margin) {
      stretch = stretch_after(terms, costs)
      needed = min(margin + longest_cost(costs, from: stretch.first), @lead)
      @stretch.length == stretch.length
        and @stretch.made == costs.size - stretch.first
        and @stretch.has_miss == stretch.has_miss
        and @stretch.most_needed == if @stretch.made == 0 { 0 } else { needed }
    }
}

// With no margin, it needn't be told of the frames that a forecast took.
internal proof fn costs_dont_matter(
  starter: Starter,
  terms: Terms,
  known: [Nanoseconds],
  all: [Nanoseconds],
) {
  require starter.matches(terms, known) and starter.margin is none
  claim starter.matches(terms, all)
}

internal fn Starter.new(settings: Settings, lead: Nanoseconds) -> Starter {
  Starter {
    lead,
    margin: settings.margin,
    longest_stretch: max_growth * settings.stretch,
    stretch: Stretch { length: settings.stretch },
    head_start: lead,
  }
}

// A heavy frame raises the head start at once. It only comes down when a stretch ends.
internal inline fn Starter.record_cost(edit self, cost: Nanoseconds) {
  claim every before: History {
    if (old self).matches(before.terms(), before.costs) {
      @matches(before.terms(), before.costs + [cost])
    }
  }

  margin = @margin else return
  if @head_start < @lead and cost > @head_start {
    @misses += 1
    @stretch.has_miss = true
  }

  needed = Nanoseconds(min(margin + cost, @lead))
  @head_start = max(@head_start, needed)
  @stretch.most_needed = max(@stretch.most_needed, needed)
  @stretch.made += 1
  if @stretch.made == @stretch.length { @end_stretch() }
}

fn Starter.end_stretch(edit self) {
  Stretch { length, most_needed, has_miss, .. } = @stretch
  @head_start = most_needed
  @stretch = Stretch { length: if has_miss { min(2 * length, @longest_stretch) } else { length } }
}
