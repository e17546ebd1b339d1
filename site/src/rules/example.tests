import ./backups
import ./fixtures { today }

test "the example has enough backups when nothing is broken, but not today" {
  site = observatory(today)
  functions = site.plant.functions
  expect functions.map(function => backups.count(function, [])) == [1, 1, 1, 2, 3]

  faults = site.logbook.faults(today)
  expect functions.map(function => backups.count(function, faults)) == [0, 0, 1, 1, 1]
}

test "one of the example's deferrals expires today" {
  expired = observatory(today).logbook.defects.filter(defect => defect.has_expired(today))
  expect expired.map(defect => (defect.report.ticket, defect.extensions)) == [("D-081", 2)]
}
