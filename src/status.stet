// Tells the grower what the zones are doing, in the log.
import system
import ./zone { Zone }

// A zone's name is one plain word, so it needs none of the quotes that the log gives other text.
pub fn log(zone: Zone, message: LogLine) {
  Log.line("{system.unquoted_line(zone.plan.name)}: {message} ({zone.owed()} L owed)")
}
