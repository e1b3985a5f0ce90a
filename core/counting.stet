// Why a ledger's running counts are those that the rules find by searching all the refreshes. It's
// for proofs alone.
import ./ledgers { Ledger }
import ./rules { count_alone, count_freezes, count_seen, up_since, was_alone, was_seen }
import ./stepping { Refresh }

internal spec fn is_counted(ledger: Ledger, refreshes: [Refresh]) -> Bool {
  newest = ledger.picture.newest_frame()
  -1 <= newest < ledger.made
    and ledger.alone == count_alone(ledger.made, refreshes)
    and ledger.seen == count_seen(ledger.made, refreshes)
    and ledger.freezes == count_freezes(ledger.terms, refreshes)
    and ledger.up_since == up_since(refreshes)
    and has_nothing_after(newest, refreshes)
    and was_seen(newest, refreshes) == (ledger.picture is not :blank)
    and was_alone(newest, refreshes) == (ledger.picture is :single(_))
}

spec fn has_nothing_after(frame: Int, refreshes: [Refresh]) -> Bool {
  every refresh in refreshes {
    refresh.picture.oldest_frame() <= refresh.picture.newest_frame() <= frame
  }
}

internal proof fn frame_is_counted(ledger: Ledger, refreshes: [Refresh]) {
  require is_counted(ledger, refreshes)
  claim is_counted(Ledger { ..ledger, made: ledger.made + 1 }, refreshes)

  prove not was_seen(ledger.made, refreshes) and not was_alone(ledger.made, refreshes)
}

internal proof fn refresh_is_counted(ledger: Ledger, refreshes: [Refresh], refresh: Refresh) {
  spec picture = refresh.picture

  require is_counted(ledger, refreshes) and picture.follows(ledger.picture)
  require ledger.has_refreshed == (refreshes.size > 0)
  require ledger.picture == (refreshes.last()?.picture else :blank)
  require picture is :blank
    or (0 <= picture.oldest_frame() and picture.newest_frame() < ledger.made)

  claim is_counted(ledger.with_refresh(refresh), refreshes + [refresh])

  adds_its_new_frames(refreshes, refresh, ledger.made)
  adds_its_frame(refreshes, refresh, picture.newest_frame())
}

proof fn adds_its_new_frames(refreshes: [Refresh], refresh: Refresh, frames: Int) {
  spec older = refresh.picture.oldest_frame()
  spec newer = refresh.picture.newest_frame()

  require frames >= 0
  decreases frames

  claim count_alone(frames, refreshes + [refresh]) - count_alone(frames, refreshes) == Int(
    0 <= newer < frames and refresh.picture is :single(_) and not was_alone(newer, refreshes)
  )
  claim count_seen(frames, refreshes + [refresh]) - count_seen(frames, refreshes)
    == Int(0 <= newer < frames and not was_seen(newer, refreshes))
      + Int(0 <= older < frames and older != newer and not was_seen(older, refreshes))

  if frames > 0 {
    adds_its_new_frames(refreshes, refresh, frames - 1)
    adds_its_frame(refreshes, refresh, frames - 1)
  }
}

proof fn adds_its_frame(refreshes: [Refresh], refresh: Refresh, frame: Int) {
  claim was_seen(frame, refreshes + [refresh])
    == (was_seen(frame, refreshes) or refresh.picture.has(frame))
  claim was_alone(frame, refreshes + [refresh])
    == (was_alone(frame, refreshes)
      or (refresh.picture is :single(_) and refresh.picture.has(frame)))
}
