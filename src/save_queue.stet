// Saves that overlap conflict in the database, and all but one start again. That costs little if
// they're small, but a large one takes seconds and keeps losing. So a large save runs alone.
import error
import tasks { Notify, UnitId }

pub locked port SaveQueue = Saves

data Save { request: UnitId, account: Text, is_large: Bool }

pub port type Saves { running: List<Save> = [], waiting: List<Save> = [] }

pub fn Saves.new() -> Saves { Saves {} }

const moved = Notify.new()

// The turn lasts until this request ends, however it does. A slot wouldn't do, since nothing that's
// passed to `change_after` can hold one around the transaction.
pub fn wait_for_turn(account: Str, is_large: Bool) {
  SaveQueue.join(account, is_large)
  if not moved.wait_until(() => SaveQueue.has_turn()) {
    fail error.new(503, "Too many reports are waiting to be saved.")
  }
}

internal fn Saves.join(edit self, account: Str, is_large: Bool) {
  @waiting.push(Save { request: tasks.current_unit(), account, is_large })
  _ = moved.wake_one_at_end()
}

// Whichever request is woken moves the queue on for them all.
internal fn Saves.has_turn(edit self) -> Bool {
  done = @running.filter(save => save.request.has_ended())
  @running.retain(save => not done.has(save))
  @waiting.retain(save => not save.request.has_ended())

  // Accounts take turns, so one that has just saved goes to the back.
  @waiting.sort_by(save => done.any(other => other.account == save.account))
  while @waiting.first() is some(next)
      and @running.all(save => not save.is_large and not next.is_large) {
    @running.push(@waiting.remove(0))
    moved.wake_all()
  }

  @running.any(save => save.request == tasks.current_unit())
}
