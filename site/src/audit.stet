// Today's audit, which is saved in the browser.
import json { Json }
import storage
import ./rules/kit { Kit, Tool }

data Saved { kit: Kit = Kit { tools: Tool.all.list(), access: :off } }
Saved is Json

live store = storage.slot("audit", Saved {})

pub live todays_kit = @store.value.kit

pub fn set_kit(next: Kit) { @store.change(saved => saved.kit = next) }
