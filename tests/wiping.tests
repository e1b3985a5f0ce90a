// A Player is wiped as one game gives way to another, which draws a smaller picture.
import pacer { Nanoseconds, Player, Refresh, Settings }
import /core/fixtures { Jammed, fixed, hz }
import ./helpers/runs { audited_run, ms, steady }
import ./helpers/setups { fifty_on_fifty }

const short_lead = Settings { ..fifty_on_fifty, lead: 4 * ms }
const costs = steady(8, 3 * ms)

// A Player, with all that it has lent and shown.
type Session {
  settings: Settings,
  player: Player,
  lent: List<List<u32>> = [],
  screens: List<List<u32>> = [],
  refreshes: List<Refresh> = [],
}

fn Session.new(settings: Settings = short_lead, pixel_count: Size = 2) -> Session {
  Session { settings, player: Player.new(settings, pixel_count) }
}

// Frames 0 to 2 write to every pixel, and later ones to the first alone.
fn Session.refresh(edit self, should_jam: Bool = false) -> Refresh? {
  var screen = List.filled(@player.pixel_count(), u32(0xdead))
  refresh = try @player.next_refresh(edit screen, (frame, edit buffer) => {
    cost = try costs.get(frame)
    @lent.push(buffer)
    for i, edit pixel in buffer {
      if frame < 3 or i == 0 { pixel = u32(frame + 1) }
    }

    if should_jam { fail Jammed {} }
    cost
  })

  @screens.push(screen)
  @refreshes.push(refresh)
  refresh
}

fn Session.play_until_shown(edit self, frame: Int) {
  while @player.pacer.picture().newest()?.frame != frame { expect @refresh() is not none }
}

// Plays the rest of the run, all of which has to have been paced as if there were no wipes.
fn Session.finish(edit self) {
  while @refresh() is not none {}
  report = audited_run(@settings, costs)
  expect @refreshes == report.refreshes
  expect @player.pacer.counts() == report.counts and @player.pacer.figures() == report.figures
}

fn after_old_game(pixel_count: Size = 2) -> Session {
  var session = Session.new(pixel_count: pixel_count)
  session.play_until_shown(2)
  session
}

test "with no wipe, the old game stays in the border" {
  var session = Session.new()
  session.finish()
  expect session.lent == [[0, 0], [0, 0], [0, 0], [1, 1], [2, 2], [3, 3], [4, 1], [5, 2]]
  expect session.screens == [[1, 1], [2, 2], [3, 3], [4, 1], [5, 2], [6, 3], [7, 1], [8, 2]]
}

test "a wipe fills each buffer once, with the latest color" {
  var session = after_old_game()
  if each(false, true) { session.player.wipe(88) }
  session.player.wipe(99)
  session.finish()
  expect session.lent[3..] == [[99, 99], [99, 99], [99, 99], [4, 99], [5, 99]]
  expect session.screens[3..] == [[4, 99], [5, 99], [6, 99], [7, 99], [8, 99]]

  // A Player doesn't give its starts, but they're one delay before the refreshes.
  figures = session.player.pacer.figures()
  for frame, refresh in session.refreshes { expect refresh.at == (20 * frame + 4) * ms }
  expect figures.mean_delay == 4 * ms and figures.worst_delay == 4 * ms
  expect figures.stutters == 0 and session.player.pacer.counts().shown == 8
}

test "a second wipe reaches every buffer, whether or not the first had" {
  var session = after_old_game()
  session.player.wipe(88)
  session.play_until_shown(3)
  session.player.wipe(99)
  session.finish()
  expect session.lent[3..] == [[88, 88], [99, 99], [99, 99], [99, 99], [5, 99]]
}

test "a wiped buffer keeps what a failed try left in it" {
  var session = after_old_game()
  session.player.wipe(99)
  expect session.refresh(should_jam: true) fails Jammed {}
  session.finish()
  expect session.lent[3..] == [[99, 99], [4, 99], [99, 99], [99, 99], [4, 99], [5, 99]]
}

test "a wipe between two tries clears what the first left" {
  var session = after_old_game()
  session.player.wipe(99)
  expect session.refresh(should_jam: true) fails Jammed {}
  session.player.wipe(77)
  session.finish()
  expect session.lent[3..] == [[99, 99], [77, 77], [77, 77], [77, 77], [4, 77], [5, 77]]
}

test "a wipe before the first refresh leaves the blank screen as zeros" {
  black: u32 = 0xff00_0000
  var session = Session.new(Settings { ..short_lead, display: fixed(60), may_blend: true })
  session.player.wipe(black)
  session.finish()
  expect session.lent[..3] == [[black, black], [black, black], [black, black]]
  expect session.refreshes[0].picture is :blank and session.screens[0] == [0, 0]
}

test "the old game's frames are still shown and mixed after a wipe" {
  settings = Settings { console: hz(50), display: fixed(60), tolerance: 5000, may_blend: true }
  var player = Player.new(settings, 2), screen = [u32(0xdead); 2], screens = List<[u32; 2]>()
  for refresh in 0..=6 {
    if refresh == 3 { player.wipe(0) }
    _ = player.next_refresh(edit screen, (_, edit buffer) => {
      if refresh < 3 { buffer.fill(200) } else { buffer[0] = 100 }
      3 * ms
    })

    screens.push(screen)
  }

  expect screens == [[0, 0], [200, 200], [200, 200], [200, 200], [160, 120], [100, 0], [100, 0]]
}

test "it's harmless to wipe a Player that has no pixels" {
  var session = after_old_game(pixel_count: 0)
  session.player.wipe(99)
  session.finish()
}

test "it's harmless to wipe a Player whose run is over" {
  var session = Session.new()
  session.finish()
  session.player.wipe(99)
  expect session.refresh() is none
  session.finish()
}
