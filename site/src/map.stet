// The map of who is being sent where.
import icons { Icon }
import ./cast { Provider, Server }
import ./clock
import ./geometry { provider_width, server_left, server_width }
import ./session
import ./sparks { Spark }
import ./survey
import ./words { tone }

pub view TrafficMap() {
  live routes = survey.routes(session.game)
  live wires = survey.wires(@routes)
  live forwards = survey.forwards(@routes)

  <section class="panel map" aria-label="Traffic">
    <svg
      viewBox="-2 0 {geometry.width} {geometry.height}"
      role="img"
      aria-label="A map of where each provider is sending people. The table of records has the details."
    >
      for wire, names in @wires
          key "{wire.provider.name} {geometry.stop_y(wire.stop)} {wire.course.name}" {
        <path
          class="wire {tone(wire.course)}"
          d={geometry.wire(wire.provider, wire.stop).path()}
          stroke-width={0.6 + F64(names)}
        />
      }
      for i, forward in @forwards key i {
        <path
          class="forward {tone(forward.course)}"
          d={geometry.forward(forward.server, forward.stop).path()}
        />
      }
      for spark in sparks.flying { <Dot spark={spark}/> }
      for provider in Provider.all { <ProviderNode provider={provider}/> }
      for server in Server.all { <ServerNode server={server}/> }
      <Nowhere
        is_used={
          @wires.any((wire, _) => wire.stop == :nowhere) or @forwards.any(it => it.stop == :nowhere)
        }
      />
    </svg>
    <ul class="legend">
      <li class="tone-old">"By an old server"</li>
      <li class="tone-new">"Straight to a new one"</li>
      <li class="tone-failed">"Not getting through"</li>
    </ul>
  </section>
}

view Dot(spark: Spark) {
  at = spark.position()

  <g class="spark {tone(spark.route.course())}" transform="translate({at.x} {at.y})">
    match spark.route.name.service {
      :web => <circle r="4"/>
      :mail => <path d="M-7 -5h14v10h-14z M-7 -5h14l-7 6z"/>
    }
  </g>
}

view ProviderNode(provider: Provider) {
  <g class="node provider" transform="translate(0 {geometry.provider_y(provider)})">
    <rect y="-23" width={provider_width} height="46" rx="23"/>
    <Icon
      name={if provider.overstay > 0 { icons.snail } else { icons.radio_tower }}
      x="12"
      y="-10"
      width="20"
      height="20"
    />
    <text x="40" y="-2">{provider.label}</text>
    <text x="40" y="13" class="note">
      if provider.overstay > 0 { "overstays {clock.span(provider.overstay)}" } else { "punctual" }
    </text>
  </g>
}

view ServerNode(server: Server) {
  live is_on = session.world.fleet.is_on(server, session.now)

  <g
    class="node server"
    class.tone-old={server.is_old}
    class.tone-new={not server.is_old}
    class.off={not @is_on}
    transform="translate({server_left} {geometry.stop_y(:server(server))})"
  >
    <rect y="-27" width={server_width} height="54" rx="9"/>
    <Icon
      name={if server.service == :web { icons.globe } else { icons.mail }}
      x="12"
      y="-11"
      width="22"
      height="22"
    />
    <text x="44" y="-3">{server.label}</text>
    <text x="44" y="13" class="note">
      if @is_on {
        {server.address}
      } else if server.is_old {
        "switched off"
      } else {
        "due {clock.moment(session.world.fleet.moving_day)}"
      }
    </text>
  </g>
}

view Nowhere(is_used: Bool) {
  <g
    class="node nowhere tone-failed"
    class.off={not is_used}
    transform="translate({server_left} {geometry.stop_y(:nowhere)})"
  >
    <rect y="-17" width={server_width} height="34" rx="17"/>
    <text x={server_width / 2.0} y="5" text-anchor="middle">"Nowhere"</text>
  </g>
}
