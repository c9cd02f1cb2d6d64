// Why each step of following the advice keeps its rules, and brings its end nearer.
part of advice

spec fn is_sound_so_far(survey: [Defect], start: Plan, plan: Plan) -> Bool {
  keeps_choices(survey, start, plan)
    and puts_off_no_danger(survey, start, plan)
    and overspends_only_for_dangers(survey, start, plan)
    and every year: Year {
      if gains_lesser_repair(survey, start, plan, year) { dangers_are_decided(survey, plan) }
    }
}

spec fn dangers_are_decided(survey: [Defect], plan: Plan) -> Bool {
  every defect in survey {
    defect.urgency != :dangerous or plan.verdicts.has(defect.number)
  }
}

proof fn scheduling_is_sound(
  survey: [Defect],
  start: Plan,
  before: Plan,
  after: Plan,
  next: Defect,
  chosen: Year,
) {
  require are_numbered_apart(survey) and is_sound_so_far(survey, start, before)
  require survey.has(next) and before.year_of(next.number) is none
  require decide_alike_but_for(next.number, before, after) and after.year_of(next.number) == chosen
  require if next.urgency == :dangerous {
    chosen == first_year
  } else {
    before.left_after(survey, next, chosen) >= 0 and dangers_are_decided(survey, before)
  }

  claim is_sound_so_far(survey, start, after)
  claim survey.count(it => after.year_of(it.number) is none)
    < survey.count(it => before.year_of(it.number) is none)

  prove every defect in survey { defect == next or defect.number != next.number }
  prove keeps_choices(survey, start, after) and puts_off_no_danger(survey, start, after)
  prove every year: Year {
    if year != chosen {
      identical(after.jobs_in(survey, year), before.jobs_in(survey, year))
    }
  } by {
    same_jobs(survey, before, after, year)
  }

  prove every year: Year {
    if year != chosen or next.urgency == :dangerous {
      gains_lesser_repair(survey, start, after, year)
        == gains_lesser_repair(survey, start, before, year)
    }
  }

  if next.urgency == :dangerous {
    prove overspends_only_for_dangers(survey, start, after)
  } else {
    cost_with_one_more(survey, before, after, next, chosen)
    prove overspends_only_for_dangers(survey, start, after)
  }
}

proof fn deferring_is_sound(
  survey: [Defect],
  start: Plan,
  before: Plan,
  after: Plan,
  next: Defect,
) {
  require are_numbered_apart(survey) and is_sound_so_far(survey, start, before)
  require survey.has(next) and is_in_queue(survey, before, next) and next.urgency != :dangerous
  require differ_only_at(next.number, before, after)
  require after.verdicts.get(next.number) is some(:deferred(then)) and every year: Year {
    then[year - first_year] == before.left_to_hire(survey, next, year)
  }

  claim is_sound_so_far(survey, start, after)
  claim survey.count(it => after.year_of(it.number) is none)
    == survey.count(it => before.year_of(it.number) is none)
  claim survey.count(it => is_in_queue(survey, after, it))
    < survey.count(it => is_in_queue(survey, before, it))

  prove every defect in survey { defect == next or defect.number != next.number }
  prove every number: Int { after.year_of(number) == before.year_of(number) }
  prove every year: Year {
    identical(after.jobs_in(survey, year), before.jobs_in(survey, year))
  } by {
    same_jobs(survey, before, after, year)
  }

  prove every defect in survey {
    every year: Year {
      identical(after.others_in(survey, defect, year), before.others_in(survey, defect, year))
    }
  }

  prove not is_in_queue(survey, after, next)
  prove every defect in survey {
    defect == next or is_in_queue(survey, after, defect) == is_in_queue(survey, before, defect)
  }
}
