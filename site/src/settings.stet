// The trainee's choices, which are kept in the browser.
import storage

live saved_aloud = storage.slot("counting-back.aloud", true)
live saved_sound = storage.slot("counting-back.sound", false)

// Out loud, she's asked where the count starts and is shown each figure. Otherwise she gets no
// help.
pub live counts_aloud = @saved_aloud.value
pub live has_sound = @saved_sound.value

pub fn set_counts_aloud(is_on: Bool) { @saved_aloud.set(is_on) }

pub fn set_sound(is_on: Bool) { @saved_sound.set(is_on) }
