// Why each step of following the advice keeps its rules, and brings its end nearer.
part of advice

spec fn is_sound_so_far(survey: [Defect], start: Plan, plan: Plan) -> Bool {
  keeps_choices(survey, start, plan)
    and puts_off_no_danger(survey, start, plan)
    and every year: Year {
      if gains_lesser_repair(survey, start, plan, year) {
        cost_of(bound_for(survey, plan, year), year) <= plan.budget(year)
      }
    }
}

// A year's jobs, and the dangers that are going to join them if they get a year at all.
spec fn bound_for(survey: [Defect], plan: Plan, year: Year) -> [Defect] {
  survey.filter(it => is_bound_for(plan, it, year))
}

spec fn is_bound_for(plan: Plan, defect: Defect, year: Year) -> Bool {
  plan.year_of(defect.number) == year
    or (year == first_year and defect.urgency == :dangerous and plan.year_of(defect.number) is none)
}

proof fn same_are_bound(survey: [Defect], before: Plan, after: Plan, year: Year) {
  require every it in survey {
    is_bound_for(after, it, year) == is_bound_for(before, it, year)
  }

  claim identical(bound_for(survey, after, year), bound_for(survey, before, year))
}

proof fn jobs_cost_no_more(survey: [Defect], plan: Plan, year: Year) {
  claim plan.cost_in(survey, year) <= cost_of(bound_for(survey, plan, year), year)

  jobs = plan.jobs_in(survey, year)
  bound = bound_for(survey, plan, year)
  prove every job in jobs { bound.has(job) }
  hire_grows(reaches_of(jobs), reaches_of(bound))
}

proof fn jobs_are_paid_for(survey: [Defect], start: Plan, plan: Plan) {
  require is_sound_so_far(survey, start, plan)
  claim overspends_only_for_dangers(survey, start, plan)

  prove every year: Year {
    plan.cost_in(survey, year) <= cost_of(bound_for(survey, plan, year), year)
  } by {
    jobs_cost_no_more(survey, plan, year)
  }
}

proof fn scheduling_is_sound(
  survey: [Defect],
  start: Plan,
  before: Plan,
  after: Plan,
  next: Defect,
  chosen: Year,
) {
  require are_numbered_apart(survey) and is_sound_so_far(survey, start, before)
  require survey.has(next) and before.year_of(next.number) is none
  require decide_alike_but_for(next.number, before, after) and after.year_of(next.number) == chosen
  require if next.urgency == :dangerous {
    chosen == first_year
  } else {
    before.left_after(survey, next, chosen) >= 0
      and (chosen != first_year
        or cost_of(with_dangers(survey, before, next), first_year) <= before.budget(first_year))
  }

  claim is_sound_so_far(survey, start, after)
  claim survey.count(it => after.year_of(it.number) is none)
    < survey.count(it => before.year_of(it.number) is none)

  prove keeps_choices(survey, start, after) and puts_off_no_danger(survey, start, after)
  prove every year: Year {
    if year != chosen or next.urgency == :dangerous {
      identical(bound_for(survey, after, year), bound_for(survey, before, year))
    }
  } by {
    same_are_bound(survey, before, after, year)
  }

  prove every year: Year {
    if year != chosen or next.urgency == :dangerous {
      gains_lesser_repair(survey, start, after, year)
        == gains_lesser_repair(survey, start, before, year)
    }
  }

  if next.urgency == :dangerous { return }
  if chosen == first_year {
    prove identical(bound_for(survey, after, chosen), with_dangers(survey, before, next))
  } else {
    cost_with_one_more(survey, before, after, next, chosen)
    prove identical(bound_for(survey, after, chosen), after.jobs_in(survey, chosen))
  }
}

proof fn deferring_is_sound(
  survey: [Defect],
  start: Plan,
  before: Plan,
  after: Plan,
  next: Defect,
) {
  require are_numbered_apart(survey) and is_sound_so_far(survey, start, before)
  require survey.has(next) and is_in_queue(survey, before, next) and next.urgency != :dangerous
  require differ_only_at(next.number, before, after)
  require after.verdicts.get(next.number) is some(:deferred(then)) and every year: Year {
    then[year - first_year] == before.left_to_hire(survey, next, year)
  }

  claim is_sound_so_far(survey, start, after)
  claim survey.count(it => after.year_of(it.number) is none)
    == survey.count(it => before.year_of(it.number) is none)
  claim survey.count(it => is_in_queue(survey, after, it))
    < survey.count(it => is_in_queue(survey, before, it))

  prove every defect in survey { defect == next or defect.number != next.number }
  prove every number: Int { after.year_of(number) == before.year_of(number) }
  prove every year: Year {
    identical(bound_for(survey, after, year), bound_for(survey, before, year))
  } by {
    same_are_bound(survey, before, after, year)
  }

  prove every defect in survey {
    every year: Year {
      identical(after.others_in(survey, defect, year), before.others_in(survey, defect, year))
    }
  } by {
    same_others(survey, before, after, defect, year)
  }

  prove not is_in_queue(survey, after, next)
  prove every defect in survey {
    defect == next or is_in_queue(survey, after, defect) == is_in_queue(survey, before, defect)
  }
}
