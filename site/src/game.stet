// The series that's being played, which is saved in the browser at every change.
import storage
import ./checks { checks }
import ./rules/plan { Change }
import ./rules/series { Series }

live saved = storage.slot("series", Series())

pub live current = @saved.value
pub live draft = @current.draft()
pub live all_checks = checks(@draft, @current.cash)

pub fn change_plan(change: Change) { @saved.change(it => it.change_plan(change)) }
