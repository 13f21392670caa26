// The job that's open, which is saved in the browser at every change.
import locale
import storage
import ./rules/job { Job }

var blank = Job(locale.local_date(Clock.now()) else panic("the clock is out of range"))
live store = storage.slot("job", @blank, area: :unsent)

pub live open_job = @store.value
pub live units = @open_job.units
pub live comparison = @open_job.compare()

pub fn change<E>(make_change: pure fn(edit Job) fails E) fails E { @store.change(make_change) }
