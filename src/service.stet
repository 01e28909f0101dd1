// A service's connection.
import server/listener
import ./hub { Hub }
import ./levels

const max_line_size = 1024

pub fn serve(edit connection: listener.Connection, service: Str) fails listener.EndReason {
  connection.send("ok\n")
  var told = "", seen_version: Int? = none
  loop {
    if seen_version != Hub.demand_version() {
      // The version is read before anything waits, so a change during the send isn't missed.
      seen_version = Hub.demand_version()
      wanted = levels.to_line(Hub.levels_for(service))
      if wanted != told { connection.send(wanted) }
      told = wanted
    }

    connection.mark_idle()
    _ = connection.read_line_or(
      max_line_size,
      hub.demand_changed,
      () => seen_version != Hub.demand_version(),
    ) else continue
    return connection.send("error unknown command\n")
  }
}
