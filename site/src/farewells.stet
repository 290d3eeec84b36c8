// How each old server would end, as the rehearsal and a dry run both list it.
import ./cast { Service }
import ./clock { moment }
import ./rehearsal { Rehearsal }
import ./session

pub view Farewells(rehearsed: Rehearsal) {
  <ul class="farewells">
    for service in Service.all {
      farewell = rehearsed.farewell(service, session.now) else continue
      <li>
        "{cast.old_server(service).label}: "
        <b>
          match farewell {
            :retired(at) => "Retired at {moment(at)}"
            :left_on(since) if since == session.now => "Ready from now on, but left on"
            :left_on(since) => "Ready from {moment(since)}, but left on"
            :not_ready => "Not ready in time"
          }
        </b>
      </li>
    }
  </ul>
}
