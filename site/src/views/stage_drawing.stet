// The stage from above, with the stage box at the back and the crowd at the bottom.
import ./stage_layout {
  Point, cable_end, emoji, fitted_width, is_crowded, name_lines, socket_x, socket_y, spot_point,
  wedge_point, width_of_tape,
}
import ../rules/bands { SetIndex }
import ../rules/cables { Cable }
import ../rules/patch { Feed }
import ../rules/plan { Plan, Player }
import ../rules/stage { Mix, Socket, has_power, last_socket, sockets }

pub view StageDrawing(plan: Plan, set: SetIndex, cables: [Cable], feeds: [Feed], children: view()) {
  <figure>
    <svg viewBox="0 0 640 430" role="img" aria-label="The stage from above">
      <Floor/>
      for mix in Mix.all {
        <Wedge mix={mix} feeds={feeds.filter(feed => feed.mix == mix)}/>
      }
      <rect class="box" x="14" y="2" width="300" height="62" rx="10"/>
      <rect class="box" x="326" y="2" width="300" height="62" rx="10"/>
      for cable in cables key (cable.plug.gear, cable.is_ghost) {
        <Lead cable={cable} end={cable_end(cable, cables)}/>
      }
      for cable in cables key (cable.plug.gear, cable.is_ghost) {
        <Instrument
          cable={cable}
          end={cable_end(cable, cables)}
          is_small={is_crowded(cable.plug.spot, cables)}
        />
      }
      for socket in sockets {
        <BoxSocket
          socket={socket}
          cable={cables.first_where(cable => cable.plug.uses(socket))}
          is_dead={plan.dead.has(socket) and not plan.is_finished(set)}
        />
      }
      for player in plan.players.filter(player => player.set == set) key player.spot {
        <NameTape player={player}/>
      }
    </svg>
    <figcaption>children()</figcaption>
  </figure>
}

view Floor() {
  <rect class="floor" x="1" y="30" width="638" height="399" rx="14"/>
  for y in 70..430 by 40 { <path class="board" d="M 2 {y} H 638"/> }
  <rect class="riser" x="205" y="140" width="170" height="98" rx="8"/>
}

view BoxSocket(socket: Socket, cable: Cable?, is_dead: Bool) {
  <g
    class="socket {cable?.fate.tone else "vacant"}"
    class.awaited={cable?.is_ghost else false}
    class.next={cable?.is_next else false}
    class.dead={is_dead}
    transform="translate({socket_x(socket)} {socket_y})"
  >
    if has_power(socket) { <text class="power" y="-26">"48V"</text> }
    <circle r="15"/>
    <text class="digits">{socket}</text>
    if is_dead {
      <path class="cross" d="M -13 -13 L 13 13 M 13 -13 L -13 13"/>
    }
  </g>
}

view Lead(cable: Cable, end: Point) {
  (x, y) = end
  bend = (socket_y + y) / 2

  <g class="lead {cable.fate.tone}" class.awaited={cable.is_ghost} class.next={cable.is_next}>
    for socket in cable.plug.socket..=last_socket(cable.plug.source, cable.plug.socket) {
      <path d="M {socket_x(socket)} {socket_y} C {socket_x(socket)} {bend + 30} {x} {bend - 30} {x} {y}"/>
    }
  </g>
}

view Instrument(cable: Cable, end: Point, is_small: Bool) {
  <g
    class="instrument {cable.fate.tone}"
    class.awaited={cable.is_ghost}
    class.next={cable.is_next}
    transform="translate({end.0} {end.1}) scale({if is_small { 0.8 } else { 1.0 }})"
  >
    <circle r="20"/>
    <text>{emoji(cable.plug.source)}</text>
  </g>
}

view Wedge(mix: Mix, feeds: [Feed]) {
  (x, y) = wedge_point(mix)

  <g class="wedge" class.silent={feeds.is_empty()}>
    for feed in feeds key feed.spot {
      <path class="sound" d="M {x} {y} L {spot_point(feed.spot).0} {spot_point(feed.spot).1}"/>
    }
    <path class="cabinet" d="M {x - 22} {y - 13} h 44 l 8 26 h -60 z"/>
    <text x={x} y={y}>{mix.label}</text>
  </g>
}

view NameTape(player: Player) {
  (x, y) = spot_point(player.spot)
  lines = name_lines(player.name)
  width = width_of_tape(lines)

  <g class="name" transform="translate({x} {y})">
    <rect
      x={-width / 2}
      y="-12"
      width={width}
      height={if lines.size == 1 { 24 } else { 37 }}
      rx="3"
    />
    for at, line in lines key at {
      <text
        y={at * 16 - lines.size + 1}
        textLength={fitted_width(line)}
        lengthAdjust="spacingAndGlyphs"
      >
        {line}
      </text>
    }
  </g>
}
