// Tabs take turns at changing "Your reaches", since of two that save at once, one's change is lost.
//
// A lock isn't enough, because a tab may be given it before it has heard of the last tab's save.
// So each save is numbered, and for a while its tab holds a second lock with that number in its
// name. The next tab waits until its own storage has that number too.
import browser

pub const list_key = "own-reaches"
const number_key = "own-reaches-saves"
const announcement = "own-reaches save "

// A save that hasn't been heard of by then never will be, as when the storage has been cleared.
const longest_delay = 2s

// A tab whose turn lasts this long is taken to be frozen, and loses it.
const longest_turn = 10s

// Nothing can change the list without one of these.
pub check Turn {}

// Runs `work` once, when it's this tab's turn. Without locks there are no turns, so that's at once.
pub fn in_turn(work: fn(Turn)) {
  loop {
    match await try_for_turn(work) {
      :worked => return
      :missed => continue
      :no_locks => return await work(Turn {})
    }
  }
}

// How a try for a turn ended. The work was run in the first case, and in no other.
type Outcome = worked | missed | no_locks

// Another tab may break the lock before the work or after it, and the request fails alike. To tell
// which it was, each try takes the next ticket, and that's marked as served when its work begins.
// These can't be locals, since the closure that's run under the lock can't change one.
var last_ticket = 0
var served_ticket = 0

fn try_for_turn(work: fn(Turn)) -> Outcome {
  // A page that's served by plain http has none.
  if not navigator.supports("locks") { return :no_locks }

  @last_ticket += 1
  (ticket, saves_before) = (@last_ticket, saves_heard())
  options = LockOptions(signal: AbortSignal.timeout(longest_turn.ms()))
  _ = await navigator.locks.request(list_key, options, _ => {
    await catch_up()
    list_before = Storage.get(:local, list_key)
    @served_ticket = ticket
    await work(Turn {})
    if Storage.get(:local, list_key) != list_before { await announce_save() }
  }) catch e {
    if @served_ticket == ticket { return :worked }
    return await after_failure(e, saves_before)
  }

  :worked
}

// For a request that failed before its work began.
fn after_failure(error: BrowserError, saves_before: Int) -> Outcome {
  match error.name {
    // If a save was heard during the wait, there's only a long line, and no tab is frozen.
    "TimeoutError" => if saves_heard() == saves_before { await break_lock() }
    "AbortError" => {}        // This tab was the frozen one.
    else => return :no_locks  // Where storage is blocked, so are locks.
  }

  :missed
}

fn break_lock() {
  _ = await navigator.locks.request(list_key, LockOptions(steal: true), _ => {}) catch _ {}
}

// The number of the last save that this tab has heard of. One that can't be read starts again.
fn saves_heard() -> Int {
  number = Storage.get(:local, number_key)?.to_int() else return 0
  u32.of(number) else 0
}

// Waits until this tab has heard of the newest save that's announced.
fn catch_up() {
  locks = (await navigator.locks.query()).held else []
  newest =
    locks.filter_map(lock => lock.name?.strip_prefix(announcement)?.to_int()).max() else return
  await race(
    () => {
      while saves_heard() < newest { await Window.wait_for(["storage"]) }
    },
    () => await sleep(longest_delay),
  )
}

fn announce_save() {
  number = saves_heard() + 1
  if not Storage.set(:local, number_key, "{number}") { return }
  hold_lock("{announcement}{number}")

  // The browser answers in order, so after this the lock is held.
  _ = await navigator.locks.query()
}

action hold_lock(name: Text) {
  overlap if running

  _ = await navigator.locks.request(name, _ => await sleep(longest_delay)) catch _ {}
}
