// The series that's being played, which is saved in the browser at every change.
import storage
import widgets/dialog
import widgets/toasts
import ./checks { checks }
import ./rules/commissions { Commission }
import ./rules/plan { Change }
import ./rules/series { Series }
import ./rules/sponsors { Sponsor }

live saved = storage.slot("series", Series())

pub live is_started = @saved.found is not none
pub live is_save_unreadable = @saved.is_unreadable
pub live current = @saved.value
pub live draft = @current.draft()
pub live all_checks = checks(@draft, @current.budget(), @current.taken)

pub fn change_plan(change: Change) { @saved.change(it => it.change_plan(change)) }

pub fn sign(sponsor: Sponsor?) { @saved.change(it => it.sign(sponsor)) }

pub fn take_commission(commission: Commission?) {
  @saved.change(it => it.take_commission(commission))
}

// The button is off for a plan that fails a check, so only another tab can cause a refusal.
pub fn go_on_air() {
  @saved.change(it => it.go_on_air()) catch _ {
    toasts.show("The plan has changed in another tab, so nothing was paid.", kind: :warning)
  }
}

pub fn call_close_up(second: Size) { @saved.change(it => it.call_close_up(second)) }

pub fn wrap() { @saved.change(it => it.wrap()) }

pub fn move_on() { @saved.change(it => it.move_on()) }

// This looks in the storage, since a tab that was asleep may not have heard of another's series.
fn has_series() -> Bool {
  @saved.read_again()
  @saved.found is not none
}

// This replaces whatever was saved, and is the only change that does.
fn start_series() { @saved.set(Series.dealt(Random.below(1_000_000_000))) }

pub fn start_first_series() {
  if not has_series() { start_series() }
}

// Returns false if the player would rather keep this series.
pub fn start_over() -> Bool {
  is_wanted = await dialog.confirm(
    "Start a new series?",
    detail: "This one will be wiped.",
    accept: "Wipe it",
    is_destructive: true,
  )
  if is_wanted { start_series() }
  is_wanted
}
