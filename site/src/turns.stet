// Tabs take turns at changing "Your reaches", since of two that save at once, one's change is lost.
//
// A lock isn't enough, because a tab may be given it before it has heard of the last tab's save.
// So each save is numbered, and for a while its tab holds a second lock with that number in its
// name. The next tab waits until its own storage has that number too.
import browser

pub const list_key = "own-reaches"
const number_key = "own-reaches-saves"
const announcement = "own-reaches save "

// A save that hasn't been heard of by then never will be, as when the storage has been cleared.
const longest_delay = 2s

// A tab whose turn lasts this long is taken to be frozen, and loses it.
const longest_turn = 10s

// Nothing can change the list without one of these.
pub check Turn {}

var last_ticket = 0
var last_served = 0

// Runs `work` once, when it's this tab's turn.
pub fn in_turn(work: fn(Turn)) {
  // A page that's served by plain http has no locks.
  if not navigator.supports("locks") { return await work(Turn {}) }

  @last_ticket += 1
  ticket = @last_ticket
  loop {
    heard = saves_heard()
    options = LockOptions(signal: AbortSignal.timeout(longest_turn.ms()))
    _ = await navigator.locks.request(list_key, options, _ => {
      await catch_up()
      before = Storage.get(:local, list_key)
      @last_served = ticket
      await work(Turn {})
      if Storage.get(:local, list_key) != before { await announce_save() }
    }) catch e {
      if @last_served == ticket { return }
      match e.name {
        "TimeoutError" => if saves_heard() == heard { await break_lock() }
        "AbortError" => {}                  // This tab was the frozen one.
        else => return await work(Turn {})  // Where storage is blocked, so are locks.
      }

      continue
    }

    return
  }
}

fn break_lock() {
  _ = await navigator.locks.request(list_key, LockOptions(steal: true), _ => {}) catch _ {}
}

// A number that can't be read starts again.
fn saves_heard() -> Int {
  number = Storage.get(:local, number_key)?.to_int() else return 0
  u32.of(number) else 0
}

fn catch_up() {
  locks = (await navigator.locks.query()).held else []
  newest =
    locks.filter_map(lock => lock.name?.strip_prefix(announcement)?.to_int()).max() else return
  await race(
    () => {
      while saves_heard() < newest { await Window.wait_for(["storage"]) }
    },
    () => await sleep(longest_delay),
  )
}

fn announce_save() {
  number = saves_heard() + 1
  if not Storage.set(:local, number_key, "{number}") { return }
  hold_lock("{announcement}{number}")

  // The browser answers in order, so after this the lock is held.
  _ = await navigator.locks.query()
}

action hold_lock(name: Text) {
  overlap if running

  _ = await navigator.locks.request(name, _ => await sleep(longest_delay)) catch _ {}
}
