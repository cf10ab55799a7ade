// What each kind of event should do to an account, for the claims on `Account.apply`. Only claims
// use these. They restate handlers.stet on purpose, so that a slip in one of the two is caught.
part of accounts

// The only second departure is a death on a later day than the first, and nobody dies twice.
spec fn Account.accepts(self, departure: Departure) -> Bool {
  first = @departure else return departure.date >= @grant.granted
  departure.reason is :died
    and departure.date > first.date
    and first.reason is not :died
    and @died is none
}

spec type Fired = single(Boost) | double(Boost) | neither

// Says which clause this event fires, if it comes next and isn't refused.
spec fn Account.clause_fired_by(self, event: Event) -> Fired {
  day = event.day()
  if not (@granted <= day <= @grant.expires.day_number()) or @cancelled is not none {
    return :neither
  }

  is_first_sale = event is :sale(_) and @sale is none
  if @grant.single_trigger is some(clause) and is_first_sale and @departure is none {
    return :single(clause.boost())
  }

  clause = @grant.double_trigger else return :neither
  is_second_trigger = match event {
    :departure(departure) =>
      departure.reason is :dismissed and @sale is some(sale) and day <= clause.after_sale.end(sale)
    :sale(_) => @last_day_for_a_sale() is some(last) and day <= last
    else => false
  }

  if is_second_trigger { :double(clause.boost()) } else { :neither }
}

// After a dismissal that no sale has matched yet, returns the last day on which one would.
spec fn Account.last_day_for_a_sale(self) -> Int? {
  clause = try @grant.double_trigger
  window = try clause.before_sale
  departure = try @departure
  left = departure.date.day_number()
  if departure.reason is not :dismissed { return none }
  if @sale is some(sale) and left <= clause.after_sale.end(sale) { return none }
  min(window.end(left), @grant.expires.day_number())
}

// Returns the boost that this event gives, by firing a clause or as an acceleration.
spec fn Account.boost_from(self, event: Event) -> Boost? {
  match @clause_fired_by(event) {
    :single(boost) | :double(boost) => boost
    :neither => if event is :acceleration(decision) { decision.boost() } else { none }
  }
}

spec fn Account.lots_after(self, event: Event) -> [Lot] {
  day = event.day()
  is_serving = @departure is none and @cancelled is none and day <= @grant.expires.day_number()
  if @boost_from(event) is some(boost) {
    lots.sped_up(@lots, boost, @service.months(day), day)
  } else if event is :milestone(milestone) and is_serving {
    @lots.map(lot => lot.reached(milestone.name, day))
  } else {
    @lots
  }
}

spec fn Account.service_after(self, event: Event) -> Service {
  match event {
    :leave(leave) => @service.paused(event.day(), leave.last_day())
    :departure(_) | :cancellation(_) => @service.stopped(event.day())
    :milestone(_) | :sale(_) | :acceleration(_) | :extension(_) | :exercise(_) => @service
  }
}

spec fn Account.buy_by_after(self, event: Event) -> Int {
  day = event.day()
  match event {
    :departure(_) if @departure is not none => @inherited(@buy_by, day)
    :departure(departure) => min(@buy_by, @grant.last_day_to_buy(departure.reason, day))
    :sale(_) if @clause_fired_by(event) is :double(_) => {
      own = max(@buy_by, @grant.last_day_to_buy(:dismissed, day))
      if @died is some(died) { max(own, @grant.last_day_to_buy(:died, died)) } else { own }
    }
    :extension(extension) => @extended(@buy_by, extension)
    :cancellation(cancellation) => if cancellation.includes_vested {
      min(@buy_by, day)
    } else {
      @buy_by
    }
    :leave(_) | :milestone(_) | :sale(_) | :acceleration(_) | :exercise(_) => @buy_by
  }
}

// An extension never shortens a window, or takes it past the grant's expiry.
spec fn Account.extended(self, buy_by: Day, extension: Extension) -> Day {
  max(buy_by, min(extension.through.day_number(), @grant.expires.day_number()))
}

// A death after leaving never shortens a window, or reopens one that has closed.
spec fn Account.inherited(self, buy_by: Day, died: Day) -> Day {
  if died <= buy_by { max(buy_by, @grant.last_day_to_buy(:died, died)) } else { buy_by }
}

// Says whether the employee was dismissed without cause, within the double trigger's window of a
// sale on this day.
spec fn Account.dismissal_pairs_with(self, sale: Day) -> Bool {
  clause = @grant.double_trigger else return false
  departure = @departure else return false
  left = departure.date.day_number()
  is_after_sale = sale <= left <= clause.after_sale.end(sale)
  is_before_sale = clause.before_sale is some(window) and left <= sale <= window.end(left)
  departure.reason is :dismissed and (is_after_sale or is_before_sale)
}
