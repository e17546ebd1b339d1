import random
import ./defects { Decision, Measure }
import ./example
import ./fixtures { drawn_logbook, inherit, logbook_of, plant_requiring, today }
import ./hours { Work }
import ./plant { Need, Plant, Required, Way }

// Each function's backups, up to those required, once these defects have really been marked done.
fn after_repairing(site: Observatory, ids: [DefectId]) -> List<Int> {
  var repaired = copy site
  for id in ids { repaired.decide(id, :mark_done, today) }

  faults = repaired.logbook.faults(today)
  site.plant.functions.map(function => min(Int(backups.count(function, faults)), function.required))
}

fn drawn_site(edit dice: random.Rng) -> Observatory {
  plant = plant_requiring(Required(dice.below(3)))
  var site = Observatory { name: "Drawn", plant, logbook: drawn_logbook(edit dice, today) }
  for id in 0..site.logbook.defects.size {
    work: Work? = if dice.below(6) > 0 { Work(1 + dice.below(3)) } else { none }
    not_before: Day? = if dice.below(2) == 0 { today - 1 + dice.below(3) } else { none }
    site.decide(id, :estimate(work, not_before), today)
    match dice.below(12) {
      0 => site.decide(id, :fix_today, today)
      1 => site.decide(id, :fix_today, today - 1)
      2 => site.decide(id, :mark_done, today)
      else => {}
    }
  }

  site
}

test "a plan tells the truth about what marking its repairs done would do" {
  set_time_limit(120s)
  for seed in 0..1000 {
    var dice = random.new(seed)
    site = drawn_site(edit dice)
    (defects, functions) = (site.logbook.defects, site.plant.functions)
    minutes = Size(dice.below(9))
    found = plan(site, today, minutes)
    expect (found is none) == defects.any(it => it.plan == :fix_on(today) and it.work_left is none)

    day = found else continue
    expect day.fixing.size == defects.count(defect => defect.plan == :fix_on(today))
    expect day.proposed.is_empty() or day.work() <= minutes
    ids = (day.fixing + day.repairs()).map(repair => repair.id)
    state = after_repairing(site, ids)
    expect day.shortfalls.map(it => (it.function.id, Int(it.backups)))
      == functions.filter(it => state[it.id] < it.required).map(it => (it.id, state[it.id]))

    for it in day.proposed {
      defect = defects[it.repair.id]
      expect defect.work_left == it.repair.work and (defect.not_before else today) <= today
      without = after_repairing(site, ids.filter(id => id != it.repair.id))
      expect it.helps == functions.filter(function => without[function.id] < state[function.id])
      expect not it.helps.is_empty()
    }
  }
}

// One function, which any one of the first parts would get working. Nothing depends on the rest.
fn with_choices(bearing: Int, others: Int) -> Observatory {
  need = Need {
    name: "Line",
    ways: List.filled_by(bearing, id => Way { role: :backup, parts: [id] }),
  }

  var site = Observatory {
    name: "Wide",
    plant: Plant { functions: [Function { id: 99, name: "Call", required: 0, needs: [need] }] },
    logbook: logbook_of(List.filled_by(bearing + others, id => id)),
  }

  for id in 0..bearing + others { site.decide(id, :estimate(100 - id, none), today) }

  site
}

test "only defects that can be proposed, and bear on a short function, count toward the 15" {
  expect plan(with_choices(15, 30), today, 600)?.may_fall_short == false
  var site = with_choices(16, 0)
  expect plan(site, today, 600)?.may_fall_short == true
  expect plan(site, today, 600)?.repairs() == [Repair { id: 15, work: 85 }]

  site.decide(0, each(:estimate(none, none), Decision.estimate(5, today + 1)), today)
  expect plan(site, today, 600)?.may_fall_short == false
}

test "a function that stays short names what its cover relies on" {
  var site = with_choices(1, 2)
  inherit(
    edit site.logbook,
    0,
    :cover(Measure { what: "Rope", relies_on: [1], until: today + 1 }),
    today,
  )
  for id in 1..=2 { site.decide(id, :estimate(none, today + 1), today) }

  short = plan(site, today, 10)?.shortfalls else []
  expect short.map(it => (it.unestimated, it.waiting)) == [([1], [1])]
}

type Meanwhile = nothing | a_minute | too_long | repair | estimate | priority

test "a plan is accepted only if it's still the plan" {
  meanwhile = each(Meanwhile.all)
  var site = example.observatory(today), minutes: Size = 331
  shown = plan(site, today, minutes) else panic("nothing is under way")
  match meanwhile {
    :nothing => {}
    :a_minute => minutes = 330
    :too_long => minutes = 329
    :repair => site.decide(7, :mark_done, today)
    :estimate => site.decide(7, :estimate(20, none), today)
    :priority => site.plant.move_function(site.plant.functions[0].id, none)
  }

  before = copy site
  is_same = meanwhile is :nothing | :a_minute
  expect shown.accept(edit site, today, minutes) == is_same and (site == before) != is_same
}
