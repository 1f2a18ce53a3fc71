// The choice that the whole crew shares, which is kept in the browser.
import storage

live saved_sound = storage.slot("counting-back.sound", false)

pub live has_sound = @saved_sound.value

pub fn set_sound(is_on: Bool) { @saved_sound.set(is_on) }
