// All that a pacer has done so far, for proofs alone. It only takes the steps that its ledger
// allows, and any run of those keeps the rules.
import ./buffers { BufferIndex }
import ./counting { frame_is_counted, is_counted, refresh_is_counted }
import ./ledgers { Drawing, Ledger }
import ./rates { Nanoseconds }
import ./rules { Terms }
import ./stepping { Refresh, Start }

pub spec data History {
  starts: List<Start> = [],
  costs: List<Nanoseconds> = [],
  refreshes: List<Refresh> = [],
  ledger: Ledger,
}

internal spec fn History.new(terms: Terms) -> History {
  claim result.is_lawful()

  History { ledger: Ledger { terms } }
}

pub spec fn History.terms(self) -> Terms { @ledger.terms }

internal spec fn History.with_loan(self, buffer: BufferIndex) -> History {
  claim if @is_lawful() and not @ledger.picture.reads(buffer) { result.is_lawful() }

  History { ..self, ledger: @ledger.with_loan(buffer) }
}

// A ledger doesn't keep the costs, so it can't check the head start.
internal spec fn History.may_start(self, start: Start) -> Bool {
  @ledger.may_start(start)
    and @terms().due(start.frame) - rules.head_start_after(@terms(), @costs) <= start.at
}

internal spec fn History.with_frame(self, start: Start, cost: Nanoseconds) -> History {
  claim if @is_lawful() and @may_start(start) { result.is_lawful() }

  proof if @is_lawful() { frame_is_counted(@ledger, @refreshes) }

  History {
    ..self,
    starts: @starts + [start],
    costs: @costs + [cost],
    ledger: @ledger.with_frame(start, cost),
  }
}

internal spec fn History.with_drawing(self, start: Start, drawn: Nanoseconds?) -> History {
  if drawn is some(cost) { @with_frame(start, cost) } else { self }
}

internal spec fn History.with_refresh(self, refresh: Refresh) -> History {
  claim if @is_lawful() and @ledger.may_refresh(refresh) { result.is_lawful() }

  proof if @is_lawful() and @ledger.may_refresh(refresh) {
    refresh_is_counted(@ledger, @refreshes, refresh)
  }

  History { ..self, refreshes: @refreshes + [refresh], ledger: @ledger.with_refresh(refresh) }
}

// Whether these are all its starts and refreshes, and its frames had the first of these costs.
internal spec fn History.is_listed_in(
  self,
  starts: [Start],
  costs: [Nanoseconds],
  refreshes: [Refresh],
) -> Bool {
  @starts == starts and @costs.is_prefix_of(costs) and @refreshes == refreshes
}

// Whether it's an earlier history, followed by some frames, and then by this refresh if there is
// one.
internal spec fn History.extends(self, before: History, last: Refresh?) -> Bool {
  @terms() == before.terms()
    and before.starts.is_prefix_of(@starts)
    and before.costs.is_prefix_of(@costs)
    and if last is some(refresh) {
      @refreshes == before.refreshes + [refresh]
        and @ledger.picture == refresh.picture
        and refresh.picture.follows(before.ledger.picture)
    } else {
      @refreshes == before.refreshes and @ledger.picture == before.ledger.picture
    }
}

// Whether it only differs from an earlier history by the buffers that have been lent.
internal spec fn History.adds_loans_to(self, before: History) -> Bool {
  self == History { ..before, ledger: Ledger { ..before.ledger, held: @ledger.held } }
    and every buffer, held in @ledger.held { held is none or held == before.ledger.held[buffer] }
}

internal spec fn History.is_lawful(self) -> Bool {
  opaque

  claim if result {
    @keeps_rules() and @ledger.made == @starts.size == @costs.size
  }

  claim if result { @ledger.freezes == rules.count_freezes(@terms(), @refreshes) }

  claim if result { @ledger.has_slow_frame != @terms().is_kept_up_with(@costs) }

  claim if result { @ledger.seen == rules.count_seen(@starts.size, @refreshes) }
  claim if result { @ledger.alone == rules.count_alone(@starts.size, @refreshes) }

  @keeps_rules() and @is_summed_up() and is_counted(@ledger, @refreshes)
}

pub spec fn History.keeps_rules(self) -> Bool {
  rules.are_kept(@terms(), @starts, @costs, @refreshes)
}

spec fn History.is_summed_up(self) -> Bool {
  (made, count) = (@starts.size, @refreshes.size)
  @ledger.made == made == @costs.size
    and (if made > 0 {
      @ledger.console_free == @starts[made - 1].at + @costs[made - 1]
    })
    and @ledger.picture == (if count == 0 { :blank } else { @refreshes[count - 1].picture })
    and @ledger.has_slow_frame != @terms().is_kept_up_with(@costs)
    and @ledger.has_refreshed == (count > 0)
    and (if count > 0 { @ledger.refreshed_at == @refreshes[count - 1].at })
    and (every refresh in @refreshes { refresh.at <= @ledger.refreshed_at })
    and @is_held_rightly(0)
    and @is_held_rightly(1)
    and @is_held_rightly(2)
}

// A buffer holds the last frame that was made in it, if it holds any.
spec fn History.is_held_rightly(self, buffer: BufferIndex) -> Bool {
  Drawing { frame, finished } = @ledger.held[buffer] else return true
  0 <= frame < min(@starts.size, @costs.size)
    and @starts[frame].buffer == buffer
    and @starts[frame].at + @costs[frame] == finished
    and every start in @starts { start.buffer != buffer or start.frame <= frame }
}
