// Drawings of the rolling stock, in feet. A vehicle's front is at x = 0, and the rail is at y = 0.
import ../rules/stock { Vehicle }

const wheel_radius = 1.8

// `travel` is how far the vehicle has rolled, which turns its wheels.
pub view Drawing(vehicle: Vehicle, travel: F64 = 0.0) {
  <g class="vehicle paint-{vehicle.name}">
    <rect class="iron" x="0" y="-4" width={vehicle.length} height="0.6"/>
    <rect class="iron" x="1.2" y="-4.7" width={F64(vehicle.length) - 2.4} height="1.5"/>
    match vehicle {
      :engine => <Engine/>
      :tanker => <Tanker/>
      :boxcar => <Boxcar/>
      :ore => <OreCar/>
      :caboose => <Caboose/>
      :logs => <LogCar/>
      :hopper => <Hopper/>
      :coach => <Coach/>
      :diner => <Diner/>
    }
    for place in vehicle.axles { <Wheel x={place} travel={travel}/> }
  </g>
}

view Wheel(x: Int, travel: F64) {
  live angle = (-travel / wheel_radius).to_degrees().floor_mod(360.0)

  <g transform="translate({x} {-wheel_radius}) rotate({@angle})">
    <circle class="wheel" r={wheel_radius - 0.15}/>
    <path class="spokes" d="M-1.4 0h2.8M0 -1.4v2.8"/>
  </g>
}

view Engine() {
  <path
    class="iron"
    d="M21 -16.2h2.4v2H21zM27 -16.2h2.4v2H27zM11 -16.4l3.5 .6v1.2h-.6v-.7l-2.9 .4z"
  />
  <path
    class="body"
    d="M.6 -2.2L1.4 -5V-8.5Q1.6 -11.4 6.5 -11.6L8.5 -14.2Q9.2 -15 11 -15H37.5Q38.8 -15 38.8 -13.5V-4H5L4 -2.2z"
  />
  <path class="trim" d="M1.4 -9Q6 -9 9 -7.4H38.8V-6H8Q5 -6 1.4 -7z"/>
  <path class="glass" d="M7.6 -11.5L9.3 -13.7H13V-11.5z"/>
  <rect class="shade" x="16" y="-14" width="21" height="1.4"/>
  for x in [19, 26, 33] { <circle class="glass" cx={x} cy="-10.2" r="1"/> }
  <ellipse class="glass" cx="1.7" cy="-9.7" rx="0.6" ry="0.9"/>
  <rect class="iron" x="13" y="-4" width="14" height="2.6" rx="1"/>
}

view Tanker() {
  <rect class="body" x="13.5" y="-14.6" width="5" height="3" rx="1"/>
  <rect class="body" x="1.5" y="-12.8" width="29" height="8" rx="3.6"/>
  <path class="ribs" d="M8 -12.8v8M24 -12.8v8M15 -12.8v8M17 -12.8v8M15 -11h2M15 -9h2M15 -7h2"/>
  <rect class="trim" x="3.5" y="-11.6" width="3.4" height="0.7" rx="0.35"/>
}

view Boxcar() {
  <rect class="body" x="1.2" y="-14.5" width="37.6" height="10" rx="0.4"/>
  <rect class="iron" x="0.8" y="-15" width="38.4" height="0.8" rx="0.4"/>
  for x in [5, 9, 13, 27, 31, 35] { <path class="ribs" d="M{x} -14.2v9.7"/> }
  <rect class="shade" x="16" y="-13.4" width="8" height="8.6"/>
  <path class="ribs" d="M16 -13.4l8 8.6M24 -13.4l-8 8.6"/>
}

view OreCar() {
  <path class="load" d="M2.5 -11l3 -2l2 .4l2.5 -1.6l3 1.4l2 -.2l2.5 2z"/>
  <path class="body" d="M1.2 -11.2H18.8V-9L16 -4.5H4L1.2 -9z"/>
  <path class="ribs" d="M1.2 -9.6H18.8M6.5 -9.6v5M10 -9.6v5M13.5 -9.6v5"/>
}

view Caboose() {
  <path class="body" d="M4.5 -4.5V-13H12V-16.5H20V-13H27.5V-4.5z"/>
  <path
    class="iron"
    d="M1.2 -13.6H12v.9H1.2zM20 -13.6H30.8v.9H20zM11.2 -17.2h9.6v.9h-9.6zM24 -16h.8v3H24z"
  />
  <path class="railing" d="M1.7 -13v8.5M30.3 -13v8.5M1.7 -8h2.8M27.5 -8h2.8"/>
  for x in [7.5, 14.7, 21.9] key "{x}" {
    <rect class="glass" x={x} y="-11" width="2.6" height="2.8" rx="0.3"/>
  }
  <path class="glass" d="M13.2 -15.5h2.2v1.7h-2.2zM16.6 -15.5h2.2v1.7h-2.2z"/>
}

view LogCar() {
  <rect class="body" x="2" y="-7.3" width="40" height="2.5" rx="1.2"/>
  <rect class="body" x="3.5" y="-10" width="38" height="2.5" rx="1.2"/>
  <rect class="body" x="2.8" y="-12.7" width="36.5" height="2.5" rx="1.2"/>
  <path class="ribs" d="M10 -6h4M29 -6h5M19 -8.7h6M11 -11.4h3M29 -11.4h3"/>
  <path class="railing" d="M7 -13.5v9M17 -13.5v9M27 -13.5v9M37 -13.5v9"/>
}

view Hopper() {
  <path class="load" d="M3 -13Q9 -16.5 16 -14Q24 -17 32 -14Q39 -16.5 45 -13z"/>
  <path class="body" d="M1.2 -13.2H46.8V-9.5L40 -4.5H28L24 -1.8L20 -4.5H8L1.2 -9.5z"/>
  for x in 9..40 by 6 { <path class="ribs" d="M{x} -13.2v8.7"/> }
  <path class="railing" d="M1.6 -9.5v5M46.4 -9.5v5"/>
}

view Coach() {
  <rect class="load" x="1.2" y="-15.2" width="47.6" height="4" rx="2"/>
  <rect class="body" x="1.2" y="-13.5" width="47.6" height="9.2"/>
  for x in 4..45 by 5 {
    <rect class="glass" x={F64(x) - 0.6} y="-12" width="3.2" height="3.4" rx="0.6"/>
  }
  <rect class="trim" x="1.2" y="-7.2" width="47.6" height="0.5"/>
}

view Diner() {
  <path class="glass" d="M15 -14.5Q17 -17.2 20 -17.2H32Q35 -17.2 37 -14.5z"/>
  <path class="railing" d="M20 -17.2v3M24 -17.2v3M28 -17.2v3M32 -17.2v3"/>
  <rect class="body" x="1.2" y="-14.8" width="49.6" height="10.5" rx="1.8"/>
  for x in 5..45 by 9 {
    <rect class="glass" x={x} y="-12.4" width="6" height="3.4" rx="1.2"/>
  }
  <path class="ribs" d="M1.2 -7.4H50.8M1.2 -6.2H50.8"/>
}
