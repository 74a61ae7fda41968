// The audit that an earlier version of the page may have left in `:local`. Every page on this host
// shares that area, so what's there may be another page's.
import json { Json }
import storage
import ../rules/audits { new_audit }
import ../rules/kit { Tool }
import ./saved { Saved, SavedKit }

data Bagged { kit: SavedKit }
Bagged is Json

// Any record can be read as a Saved, whose fields all have defaults. But every version saved a bag.
fn is_audit(text: Str) -> Bool {
  json.try_decode<Saved>(text) is not none and json.try_decode<Bagged>(text) is not none
}

fn read_audit(text: Str) -> Saved? {
  if is_audit(text) { json.try_decode<Saved>(text) } else { none }
}

live slot = storage.slot("audit", Saved.of(new_audit(Tool.all)), from_text: read_audit)

pub live has_audit = @slot.found is not none
pub live audit_or_new = @slot.value

pub fn delete_audit() {
  // Only an audit that has just been seen there may go.
  claim before Storage.set(area, key, _) {
    last Storage.get(area, key) returned some(text) and is_audit(text)
  }

  if Storage.get(:local, "audit") is some(text) and is_audit(text) {
    _ = Storage.set(:local, "audit", none)
  }
}
