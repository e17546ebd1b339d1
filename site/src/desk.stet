// The saved observatory, and what follows from it.
import storage
import ./clock
import ./rules/days { Day }
import ./rules/example

live saved = storage.slot("observatory", example.observatory(clock.today))

pub live site = @saved.value
pub live plant = @site.plant
pub live logbook = @site.logbook
pub live today: Day = clock.today + @site.days_skipped
pub live faults = @logbook.faults(@today)

// The example is saved at once, or its dates would slide along with the calendar.
task keep_example {
  if @saved.found is none and not @saved.is_unreadable { @saved.set(@site) }
}
