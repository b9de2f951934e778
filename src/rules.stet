// The rules that every change to the saved data has to follow. The limits on places and unique ids
// aren't here, since they're part of the type QualifyingList.
part of state

pub State is saved_state.Stored {
  keeps_members = true
  keeps_jobs = true
  staff_role = Role.coordinator.rank()  // The lowest rank for an export that takes `Staff`.

  // This runs after every change, whichever mutation, job or sign-up made it. If a rule is broken,
  // nothing is saved. Each `proved require` also has `stet prove` show that no mutation can break
  // that rule. state.tests breaks each one on purpose.
  fn rules(before: State, after: State, edit tx: saved_state.Tx) {
    State { names, schools, coaches, contests, students, deadlines, early_answers, history } = after
    is_coordinator = tx.role >= Role.coordinator.rank()

    // ## Who may change what

    only_own_name = names.all_changes(before.names, (member_id, _, _) => member_id == tx.user_id)
    tx.guard_rule("only a coordinator can name someone else", only_own_name or is_coordinator)

    schools_stay = is_coordinator or schools.all_changes(before.schools, (_, _, _) => false)
    kept_schools = tx.keeps_rule("only a coordinator can change the schools", schools_stay)
    proved require kept_schools

    coaches_stay = is_coordinator or coaches.all_changes(before.coaches, (_, _, _) => false)
    kept_coaches = tx.keeps_rule("only a coordinator can say who coaches a school", coaches_stay)
    proved require kept_coaches

    results_stay = is_coordinator
      or (students.all_changes(before.students, (_, _, _) => false)
        and contests.all_changes(
          before.contests,
          (_, was, now) => contest_rules.keeps_results(was, now),
        ))
    kept_results = tx.keeps_rule("only a coordinator can change a contest's results", results_stay)
    proved require kept_results

    own_school = before.coaches.get(tx.user_id)
    own_answers = contests.all_changes(before.contests, (id, was, now) => {
      contest_rules.answers_own_school(id, was, now, own_school, before.early_answers)
    })

    kept_own_answers =
      tx.keeps_rule("only a student's own coach can accept or decline for them", own_answers)
    proved require kept_own_answers

    as_left = contests.all_changes(before.contests, (id, was, now) => {
      contest_rules.returns_as_left(id, was, now, before.history)
    })

    tx.guard_rule("a row only comes with an answer that a student left its school with", as_left)

    only_offers = contests.all_changes(before.contests, (_, was, now) => {
      contest_rules.accepts_only_offers(was, now)
    })

    kept_only_offers = tx.keeps_rule("only an offer can be accepted", only_offers)
    proved require kept_only_offers

    places_stay = contests.all_changes(before.contests, (_, was, now) => {
      contest_rules.keeps_accepted_places(was, now, own_school)
    })

    kept_places_stay =
      tx.keeps_rule("only a student's own coach can give up their accepted place", places_stay)
    proved require kept_places_stay

    refusals_stay = contests.all_changes(before.contests, (_, was, now) => {
      contest_rules.keeps_refusals(was, now, own_school)
    })

    kept_refusals_stay =
      tx.keeps_rule("only a student's own coach can put them back in line", refusals_stay)
    proved require kept_refusals_stay

    others_stay = is_coordinator or contests.all_changes(before.contests, (id, was, now) => {
      contest_rules.leaves_other_schools(id, was, now, own_school, before.early_answers)
    })

    kept_others_stay =
      tx.keeps_rule("a coach takes nothing from another school's students", others_stay)
    proved require kept_others_stay

    // ## The order of offers

    in_turn = contests.all_changes(before.contests, (id, was, now) => {
      possible_lost_turns = contest_rules.find_possible_lost_turns(id, was, now, before.history)
      contest_rules.makes_offers_in_turn(was, now, possible_lost_turns)
    })

    kept_in_turn = tx.keeps_rule("a place goes to the first eligible student in line", in_turn)
    proved require kept_in_turn

    afresh = contests.all_changes(before.contests, (id, was, now) => {
      possible_lost_turns = contest_rules.find_possible_lost_turns(id, was, now, before.history)
      contest_rules.corrects_offers(was, now, possible_lost_turns)
    })

    kept_afresh = tx.keeps_rule("a correction puts the offers in order", afresh)
    proved require kept_afresh

    offers_stay = contests.all_changes(before.contests, (_, was, now) => {
      contest_rules.keeps_offers(was, now)
    })

    kept_offers_stay = tx.keeps_rule("only a correction takes an offer back", offers_stay)
    proved require kept_offers_stay

    // ## Deadlines

    full_time = contests.all_changes(before.contests, (id, was, now) => {
      deadline_rules.gives_full_time(id, was, now, deadlines, tx.now)
    })

    kept_full_time = tx.keeps_rule("a new offer gets the contest's days to answer", full_time)
    proved require kept_full_time

    deadlines_stay = deadlines.all_changes(before.deadlines, (key, _, _) => {
      offer = deadline_rules.offer_for(before, key)
      offer is none or offer != deadline_rules.offer_for(after, key)
    })

    kept_deadlines_stay = tx.keeps_rule("an offer that stands keeps its deadline", deadlines_stay)
    proved require kept_deadlines_stay

    only_overdue = contests.all_changes(before.contests, (id, was, now) => {
      deadline_rules.passes_on_overdue(id, was, now, before.deadlines, is_coordinator, tx.now)
    })

    kept_only_overdue =
      tx.keeps_rule("only a coordinator can pass on an offer, once it's overdue", only_overdue)
    proved require kept_only_overdue

    // ## Early answers

    own_early = early_answers.all_changes(before.early_answers, (key, _, now) => {
      given = now else return true
      given.by == tx.user_id
        and given.at == tx.now
        and early_rules.is_users_to_set(before, key, given, tx.user_id)
    })

    kept_own_early =
      tx.keeps_rule("only a waiting student's own coach can answer early for them", own_early)
    proved require kept_own_early

    early_stays = early_answers.all_changes(before.early_answers, (key, was, _) => {
      given = was else return true
      early_rules.is_users_to_set(before, key, given, tx.user_id)
        or not early_rules.can_stand(after, key, given)
    })

    kept_early_stays =
      tx.keeps_rule("an early answer stands until its school changes it", early_stays)
    proved require kept_early_stays

    early_in_turn = contests.all_changes(before.contests, (id, was, now) => {
      early_rules.uses_in_turn(id, was, now, before.early_answers)
    })

    kept_early_in_turn = tx.keeps_rule(
      "an early answer is used only when a free place reaches its student",
      early_in_turn,
    )
    proved require kept_early_in_turn

    applied_late = contests.all_changes(before.contests, (id, was, now) => {
      early_rules.applies_only_overdue(
        id, was, now, own_school, before.deadlines, is_coordinator, tx.now,
      )
    })

    kept_applied_late =
      tx.keeps_rule("only a coordinator can apply an early answer, once it's overdue", applied_late)
    proved require kept_applied_late

    none_passed_on = contests.all_changes(before.contests, (id, was, now) => {
      early_rules.passes_on_none(id, was, now, before.early_answers)
    })

    kept_none_passed_on =
      tx.keeps_rule("a student with an early answer is never passed on", none_passed_on)
    proved require kept_none_passed_on

    // ## Stages and the history

    final_stays = contests.all_changes(before.contests, (_, was, now) => {
      contest_rules.keeps_final_list(was, now)
    })
      and students.all_changes(before.students, (key, _, _) => {
        before.contests.read(key.0, it => it.stage) != :final
      })

    kept_final_stays = tx.keeps_rule("a final list doesn't change until it's reopened", final_stays)
    proved require kept_final_stays

    in_stages = contests.all_changes(before.contests, (_, was, now) => {
      contest_rules.follows_stages(was, now)
    })

    kept_in_stages = tx.keeps_rule(
      "a list is sent once, and is final only when every offer is answered",
      in_stages,
    )
    proved require kept_in_stages

    changes_show = contests.all_changes(before.contests, (id, _, now) => {
      next_event = (copy id, before.history.count_under(id))
      now?.stage is none | some(:draft)
        or history.read(next_event, it => it.by == tx.user_id and it.at == tx.now) == true
    })

    kept_changes_show = tx.keeps_rule("the history says who changed a list, and when", changes_show)
    proved require kept_changes_show

    renames_show = students.all_changes(before.students, (key, _, _) => {
      name_rules.records_rename(before, after, key)
    })

    kept_renames_show =
      tx.keeps_rule("the history has each change to a student's name", renames_show)
    proved require kept_renames_show

    only_grows = history.all_old_rows(before.history, _ => false)
    kept_only_grows = tx.keeps_rule("the history is never edited", only_grows)
    proved require kept_only_grows
  }

  fn invariants(before: State, after: State, edit checks: saved_state.Checks) {
    State { schools, coaches, contests, students, deadlines, early_answers, .. } = after
    has_school = coaches.all_new_values(before.coaches, id => copy id, id => schools.has(id))
    checks.guard_rule("a coach's school exists", has_school)

    has_schools = contests.all_changes(before.contests, (_, _, contest) => {
      contest?.list.entrants.all(it => schools.has(it.school)) else true
    })

    checks.guard_rule("a student's school exists", has_schools)

    is_unused = schools.all_changes(before.schools, (id, _, _) => {
      schools.has(id)
        or (coaches.count_by(it => it.school, id) == 0
          and contests.count_by(it => it.school, id) == 0)
    })

    checks.guard_rule("a school that's in use isn't removed", is_unused)

    are_filed = contests.all_changes(before.contests, (id, was, now) => {
      name_rules.files_names(id, was, now, before.students, students)
    }) and students.all_changes(before.students, (key, _, _) => name_rules.files_name(after, key))

    kept_are_filed =
      checks.keeps_rule("a student's name is filed under their own school", are_filed)
    proved require kept_are_filed

    // `rules` stops a deadline from being removed while its offer stands.
    has_deadlines = contests.all_changes(before.contests, (id, was, now) => {
      deadline_rules.has_deadlines(id, was, now, before.deadlines, deadlines)
    })

    kept_has_deadlines = checks.keeps_rule("every offer that's out has a deadline", has_deadlines)
    proved require kept_has_deadlines

    can_stand = early_answers.all_changes(before.early_answers, (key, _, now) => {
      early_rules.can_stand(after, key, now else return true)
    })
      and contests.all_changes(before.contests, (id, was, now) => {
        early_rules.leaves_none_behind(id, was, now, early_answers)
      })

    kept_can_stand =
      checks.keeps_rule("an early answer is for an unanswered student in an open list", can_stand)
    proved require kept_can_stand
  }
}
