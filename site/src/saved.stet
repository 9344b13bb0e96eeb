// The job as the browser keeps it, which is the only copy that the page has. Every tab shares it.
//
// It has two slots. All saves go to `current`, in the one area that outlasts a crash, which Stet
// calls :unsent. Earlier releases saved to `inherited`, in the ordinary area, and that's read only
// until something has been saved in `current`. It's never copied across as the page opens, since
// after a crash `current` comes back a moment late, and the copy would overwrite it.
//
// Both have the key "bench", because the first releases had no sittings and saved a lone Bench.
// Under any other key her sheet would be lost. job.stet reads such a Bench as a job of one sitting.
import storage
import ./example { example }
import ./job { Job }
import ./session { forget_the_past }

live current = storage.slot("bench", example(), area: :unsent, on.outside_change: forget_the_past())
live inherited = storage.slot("bench", example(), on.outside_change: forget_the_past())

// An older sheet mustn't stand in for a newer one that can't be read.
live has_saved = @current.found is not none or @current.is_unreadable

// This is the example if nothing has been saved, or if that can't be read.
pub live job = if @has_saved { @current.value } else { @inherited.value }
pub live is_unreadable = if @has_saved { @current.is_unreadable } else { @inherited.is_unreadable }

pub fn set(next: Job) { @current.set(next) }
