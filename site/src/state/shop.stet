// The barber's guards, which this browser keeps from one customer to the next.
import storage
import ../rules/kit { Blade, Kit }

live saved = storage.slot("kit", Kit {}, shows_notice: false)

pub live guards = @saved.value
pub live has_failed = @saved.has_failed

pub fn set_owned(guard: Blade, is_owned: Bool) {
  @saved.change(it => it.set_owned(guard, is_owned))
}

pub fn set_guards(kit: Kit) { @saved.set(kit) }
