// A service's connection.
import server/listener
import ./entry
import ./hub { Hub }
import ./levels

pub fn serve(edit connection: listener.Connection, service: Str) fails listener.EndReason {
  connection.send("ok\n")
  var told = "", seen_version: Int? = none
  loop {
    if seen_version != Hub.demand_version() {
      // The version is read before anything waits, so a change during the send isn't missed.
      seen_version = Hub.demand_version()
      wanted = levels.to_line(Hub.levels_for(service))
      if wanted != told { connection.send(wanted) }
      told = wanted
    }

    connection.mark_idle()
    line = connection.read_line_or(
      entry.max_size,
      hub.demand_changed,
      () => seen_version != Hub.demand_version(),
    ) else continue
    header = entry.parse_header(line, service) catch mistake {
      return connection.send("error {mistake.message}\n")
    }

    Hub.publish(header.logger, header.level, Frozen.of(entry.first_line(header)))
  }
}
