// Why a scaffold's heights give the same prices as counting its levels one by one.
part of costs

pub proof fn price_is_hire(scaffold: Scaffold, reaches: [Reach]) {
  require scaffold.serves_exactly(reaches)
  claim scaffold.price() == hire_of(reaches)

  prove every bay in 0..bay_count {
    hire_in_bay(reaches, bay) == bay_price(scaffold.heights[bay])
  } by {
    hire_of_height(reaches, bay, scaffold.heights[bay])
  }
}

pub proof fn extra_is_hire_added(scaffold: Scaffold, reaches: [Reach], reach: Reach) {
  require scaffold.serves_exactly(reaches)
  claim scaffold.extra_for(reach) == hire_added(reaches, reach)

  prove every bay in 0..bay_count {
    hire_in_bay(reaches, bay) == bay_price(scaffold.heights[bay])
  } by {
    hire_of_height(reaches, bay, scaffold.heights[bay])
  }

  prove every bay in 0..bay_count {
    hire_in_bay(reaches + [reach], bay) == bay_price(raised(scaffold.heights[bay], bay, reach))
  } by {
    hire_of_height(reaches + [reach], bay, raised(scaffold.heights[bay], bay, reach))
  }

  prove every end in 0..=bay_count {
    range_list(0, end).sum(bay => hire_in_bay(reaches + [reach], bay))
      == range_list(0, end).sum(bay => hire_in_bay(reaches, bay))
        + scaffold.heights[reach.first..reach.first + bays_before(reach, end)].sum(
          height => price_to_raise(height, reach.level)
        )
  }
}

pub proof fn hire_alone(reach: Reach) {
  claim hire_of([reach]) == (reach.last - reach.first + 1) * bay_price(reach.level)

  prove every end in 0..=bay_count {
    range_list(0, end).sum(bay => hire_in_bay([reach], bay))
      == bays_before(reach, end) * bay_price(reach.level)
  }
}

// More jobs never need less scaffold.
pub proof fn hire_grows(fewer: [Reach], more: [Reach]) {
  require every reach in fewer { more.has(reach) }
  claim hire_of(fewer) <= hire_of(more)

  prove every bay in 0..bay_count { hire_in_bay(fewer, bay) <= hire_in_bay(more, bay) }
}

spec fn raised(height: Level, bay: Int, reach: Reach) -> Level {
  if reach.first <= bay <= reach.last { max(height, reach.level) } else { height }
}

proof fn hire_of_height(reaches: [Reach], bay: Int, height: Level) {
  require every level in 1..=top_level {
    reaches.any(reach => reach.needs(bay, level)) == (level <= height)
  }

  claim hire_in_bay(reaches, bay) == bay_price(height)

  prove every top in 0..=top_level {
    range_list(1, top + 1).sum(level => hire_of_level(reaches, bay, level))
      == bay_price(min(top, height))
  }
}
