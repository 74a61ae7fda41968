// Keeps the audit in the browser. Each change starts from the newest save, which another tab may
// have made since this one last heard.
import storage
import ../rules/audits { Audit }
import ../rules/kitchen { Kitchen }
import ./earlier
import ./saved { Saved }

// Only `:unsent` outlasts a killed browser. An earlier version's audit, or else a new one, stands
// in until her next change is saved.
live slot = storage.slot("audit", earlier.audit_or_new, area: :unsent)

pub live todays_audit = @slot.value.audit()
pub live is_unreadable = @slot.is_unreadable

live has_save = @slot.is_unreadable or (@slot.found is not none and not @slot.has_failed)

// Left there, the earlier audit would come back in another kitchen if the save were ever damaged.
task forget_earlier {
  run while earlier.has_audit and @has_save

  earlier.delete_audit()
}

pub fn change<R: Owned>(make_change: pure fn(edit Audit) -> R) -> R {
  @slot.change(newest => {
    var audit = newest.audit()
    outcome = make_change(edit audit)
    newest = Saved.of(audit)
    outcome
  })
}

pub fn change_kitchen(next: pure fn(Kitchen) -> Kitchen) {
  @slot.change(newest => newest.set_kitchen(next(newest.audit().kitchen)))
}
