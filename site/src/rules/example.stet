// An invented observatory, for a first visit. Its past is played through the logbook's own rules,
// so each deferral in it was safe on the day that it was made.
import ./days { Day }
import ./defects { Measure, Report }
import ./logbook { DefectId }
import ./observatory { Observatory }
import ./plant { Function, Need, Plant, Required, Role, Way }

pub fn observatory(today: Day) -> Observatory {
  var site = Observatory { ..Observatory("Cerro Vizcacha"), work_ends: 17 * 60, is_example: true }
  describe_dome(edit site.plant)
  describe_camera(edit site.plant)
  describe_the_rest(edit site.plant)
  play_recent_weeks(edit site, today) catch _ { panic("the example keeps the rules") }
  site
}

fn way(edit plant: Plant, role: Role, parts: [Str], note: Str = "") -> Way {
  Way { role, parts: parts.map(name => plant.find_or_add_part(name)), note }
}

fn add(edit plant: Plant, name: Str, required: Required, needs: [Need], restriction: Str = "") {
  id = plant.new_id()
  plant.functions.push(Function { id, name, required, needs, restriction })
}

fn power(edit plant: Plant, battery: Str, note: Str) -> Need {
  ways = [
    way(edit plant, :main, ["Grid feed", "Transfer switch"]),
    way(edit plant, :backup, ["Diesel generator", "Transfer switch"], "Starts by itself in 20 s"),
    way(edit plant, :backup, [battery], note),
  ]
  Need { name: "Power", ways }
}

fn describe_dome(edit plant: Plant) {
  supply = power(edit plant, "Dome UPS", "Holds enough for two closings")
  drive = [
    way(edit plant, :main, ["Main shutter motor"]),
    way(edit plant, :backup, ["Auxiliary shutter motor"], "Key switch on the catwalk"),
    way(edit plant, :spare, ["Portable shutter winch"], "In the dome store, 15 min to rig"),
  ]
  command = [
    way(edit plant, :main, ["Dome PLC", "Summit network"]),
    way(edit plant, :backup, ["Wired pendant"], "Hangs by the dome door"),
  ]
  add(
    edit plant,
    "Close the dome",
    1,
    [supply, Need { name: "Drive", ways: drive }, Need { name: "Command", ways: command }],
    restriction: "Keep the dome closed",
  )
}

fn describe_camera(edit plant: Plant) {
  supply = power(edit plant, "Instrument UPS", "Lasts 40 min")
  cooling = [
    way(edit plant, :main, ["Cryocooler A", "Glycol chiller"]),
    way(edit plant, :backup, ["Cryocooler B", "Glycol chiller"], "Switch over at the rack"),
    way(edit plant, :spare, ["Nitrogen dewar"], "Fill by hand every 6 hours"),
  ]
  vacuum = [
    way(edit plant, :main, ["Ion pump"]),
    way(edit plant, :spare, ["Turbo pump"], "On the cart in the clean room"),
  ]
  add(
    edit plant,
    "Keep the camera cold",
    1,
    [supply, Need { name: "Cooling", ways: cooling }, Need { name: "Vacuum", ways: vacuum }],
    restriction: "Check the camera's temperature every hour",
  )
}

fn describe_the_rest(edit plant: Plant) {
  rain = [
    way(edit plant, :main, ["Weather mast", "Summit network"]),
    way(edit plant, :backup, ["Roof rain sensor"], "Sounds the control room buzzer"),
  ]
  wind = [
    way(edit plant, :main, ["Weather mast", "Summit network"]),
    way(edit plant, :spare, ["Handheld weather meter"], "In the control room drawer"),
  ]
  add(edit plant, "Watch the weather", 1, [
    Need { name: "Rain", ways: rain },
    Need { name: "Wind", ways: wind },
  ])

  oil = [
    way(edit plant, :main, ["Oil pump 1"]),
    way(edit plant, :backup, ["Oil pump 2"], "Changes over by itself"),
    way(edit plant, :backup, ["Oil accumulator"], "Floats the mount for one slew"),
  ]
  control = [
    way(edit plant, :main, ["Control computer", "Summit network"]),
    way(edit plant, :backup, ["Hand paddle"], "Plug in at the north pier"),
    way(edit plant, :spare, ["Engineering laptop"], "Serial cable in its bag"),
  ]
  add(edit plant, "Park the telescope", 1, [
    Need { name: "Bearing oil", ways: oil },
    Need { name: "Control", ways: control },
  ])

  links = [
    way(edit plant, :main, ["Fibre to the valley", "Summit network"]),
    way(edit plant, :backup, ["VHF repeater"], "Channel 3 reaches the gatehouse"),
    way(edit plant, :backup, ["Mobile phone mast"], "Best from the car park"),
    way(edit plant, :spare, ["Satellite phone"], "In the first aid cabinet"),
  ]
  add(edit plant, "Call for help", 2, [Need { name: "A line out", ways: links }])
}

fn report(
  edit site: Observatory,
  date: Day,
  ticket: Str,
  part: Str,
  title: Str,
) -> ignorable DefectId {
  id = site.plant.find_or_add_part(part)
  site.logbook.report(Report { ticket, title, part: id, date })
}

fn play_recent_weeks(edit site: Observatory, today: Day) {
  pump = report(edit site, today - 34, "D-081", "Oil pump 2", "Shaft seal is weeping oil")
  site.decide(pump, :defer(today - 20, "Seal kit on order"), today - 34)
  site.decide(pump, :defer(today - 7, "Wrong seal kit delivered"), today - 20)

  motor =
    report(edit site, today - 12, "D-097", "Auxiliary shutter motor", "Motor trips on overload")
  site.decide(motor, :defer(today + 9, "Being rewound in La Serena"), today - 12)
  site.decide(pump, :defer(today, "Seal kit held in customs"), today - 7)

  radio = report(edit site, today - 6, "D-102", "VHF repeater", "Antenna bent by high wind")
  site.decide(radio, :defer(today + 12, "Needs a climber and a calm day"), today - 6)

  generator =
    report(edit site, today - 4, "D-105", "Diesel generator", "Starter motor won't engage")
  site.decide(generator, :defer(today + 5, "Contractor booked"), today - 4)

  sensor =
    report(edit site, today - 2, "D-108", "Roof rain sensor", "Cable chewed through by a vizcacha")
  meter = site.plant.find_or_add_part("Handheld weather meter")
  rounds = Measure {
    what: "Night assistant checks outside every 20 minutes",
    relies_on: [meter],
    until: today + 3,
  }

  site.decide(sensor, :cover(rounds), today - 2)

  winch = report(edit site, today, "D-111", "Portable shutter winch", "Winch cable is frayed")
  dewar = report(edit site, today, "D-112", "Nitrogen dewar", "Dewar has lost its vacuum")
  phone = report(edit site, today, "D-113", "Satellite phone", "Battery won't hold a charge")
  report(edit site, today, "D-114", "Engineering laptop", "Laptop won't boot")
  report(edit site, today, "D-115", "Control room heater", "Heater fan rattles")

  site.decide(pump, :estimate(180, today + 3), today)
  site.decide(motor, :estimate(240, today + 9), today)
  site.decide(radio, :estimate(180, none), today)
  site.decide(generator, :estimate(120, today + 5), today)
  site.decide(sensor, :estimate(60, none), today)
  site.decide(winch, :estimate(120, none), today)
  site.decide(dewar, :estimate(180, none), today)
  site.decide(phone, :estimate(30, none), today)
}
