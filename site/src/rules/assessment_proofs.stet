// The lemmas behind the claim that a cause accounts for a function's state.
part of assessment

spec fn are_distinct(others: [Other]) -> Bool {
  every a in others {
    every b in others { a.id != b.id or a == b }
  }
}

spec fn without(id: DefectId, others: [Other]) -> [Fault] {
  others.filter(other => other.id != id).map(other => other.fault)
}

proof fn without_has(id: DefectId, others: [Other]) {
  claim every other in others { other.id == id or without(id, others).has(other.fault) }
}

proof fn what_was_needed_still_is(
  function: Function,
  failures: Int,
  given: [Fault],
  needed: [Other],
  rest: [Other],
) {
  require rest.size <= needed.size and needed.size + given.size <= Size.max_items()
  require every kept in rest { needed.has(kept) }
  claim every kept in rest {
    if outlasts(function, without(kept.id, needed) + given, failures) {
      outlasts(function, without(kept.id, rest) + given, failures)
    }
  } by {
    without_has(kept.id, needed)
    fewer_is_no_worse(
      function,
      without(kept.id, rest) + given,
      without(kept.id, needed) + given,
      failures,
    )
  }
}

// The claim is about the ids that the crew is given, and the search is over whole defects.
proof fn naming_loses_nothing(
  function: Function,
  state: Backups,
  given: [Fault],
  others: [Other],
  needed: [Other],
) {
  require are_distinct(others) and needed.size <= others.size
  require others.size + given.size <= Size.max_items()
  require every kept in needed { others.has(kept) }
  require outlasts(function, faults_of(others) + given, state)
  require not outlasts(function, faults_of(needed) + given, state + 1)
  require every kept in needed {
    outlasts(function, without(kept.id, needed) + given, state + 1)
  }

  claim are_just_enough(needed.map(other => other.id), function, state, given, others)

  ids = needed.map(other => other.id)
  named = faults_named(ids, others)
  prove every fault in faults_of(needed) { named.has(fault) }
  fewer_is_no_worse(function, named + given, faults_of(others) + given, state)
  fewer_is_no_worse(function, faults_of(needed) + given, named + given, state + 1)
  prove every spare in ids {
    outlasts(function, faults_named(ids.filter(id => id != spare), others) + given, state + 1)
  } by {
    rest = faults_named(ids.filter(id => id != spare), others)
    without_has(spare, needed)
    prove every other in others {
      if ids.has(other.id) { needed.has(other) }
    }

    prove every fault in rest { without(spare, needed).has(fault) }
    fewer_is_no_worse(function, rest + given, without(spare, needed) + given, state + 1)
  }
}

// If they do as much without this defect as with it, they still have none to spare.
proof fn enough_by_themselves(
  ids: [DefectId],
  function: Function,
  state: Backups,
  own: Fault,
  others: [Other],
) {
  require others.size < Size.max_items() and are_just_enough(ids, function, state, [own], others)
  require not outlasts(function, faults_named(ids, others), state + 1)
  claim accounts_for(:others(ids), function, state, own, others)

  prove every spare in ids {
    outlasts(function, faults_named(ids.filter(id => id != spare), others), state + 1)
  } by {
    rest = faults_named(ids.filter(id => id != spare), others)
    fewer_is_no_worse(function, rest, rest + [own], state + 1)
  }
}

spec fn differs_only_in(id: DefectId, book: Logbook, decided: Logbook) -> Bool {
  0 <= id < book.defects.size
    and decided.defects.size == book.defects.size
    and decided.defects[id].is_open()
    and every other in 0..book.defects.size {
      other == id or decided.defects[other] == book.defects[other]
    }
}

// The explanation gathers the defects for itself. They're the ones that the logbook tested.
proof fn gathering_loses_nothing(
  book: Logbook,
  decided: Logbook,
  id: DefectId,
  today: Day,
  night: Day,
) {
  require differs_only_in(id, book, decided)

  spec own = decided.defects[id].fault(night)
  spec gathered = faults_in(other_open_defects(book, id, night, today))
  claim every fault in decided.faults(night) { fault == own or gathered.has(fault) }
  claim decided.faults(night).has(own)
    and every fault in gathered { decided.faults(night).has(fault) }
  claim gathered.size < book.defects.size

  prove every other, defect in decided.defects {
    if other != id and defect.is_open() { gathered.has(defect.fault(night)) }
  } by {
    prove range_list(0, book.defects.size)[other] == other
  }
}

proof fn the_logbook_agrees(
  book: Logbook,
  decided: Logbook,
  id: DefectId,
  functions: [Function],
  today: Day,
  night: Day,
) {
  require differs_only_in(id, book, decided)

  spec own = decided.defects[id].fault(night)
  spec tonight = faults_in(other_open_defects(book, id, today, today))
  spec gathered = faults_in(other_open_defects(book, id, night, today)) + [own]
  claim every function in functions {
    depends_on(function, own.part, decided.faults(today)) == depends_on(function, own.part, tonight)
  } by {
    gathering_loses_nothing(book, decided, id, today, today)
  }

  claim every function in functions {
    outlasts(function, decided.faults(night), function.required)
      == outlasts(function, gathered, function.required)
  } by {
    gathering_loses_nothing(book, decided, id, today, night)

    // Each list is within the other, so neither is worse.
    fewer_is_no_worse(function, decided.faults(night), gathered, function.required)
    fewer_is_no_worse(function, gathered, decided.faults(night), function.required)
  }
}
