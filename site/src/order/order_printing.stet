// What an order has to print, what's been printed, and whether it's ready for the press.
part of order

pub fn Order.runs(self) -> List<Run> { print_runs.runs_for(@groups, @wedding, @spares, @shelf) }

pub fn Order.is_ready(self) -> Bool {
  // No guest is sent a card that the family hasn't approved.
  claim every card: Card {
    if result and envelopes_with(card, @groups, @wedding.events) > 0 { @is_approved(card) }
  }

  // Nothing else holds an order up, so long as it has a guest.
  claim result
    == (@groups.any(group => group.size() > 0) and every card: Card {
      if envelopes_with(card, @groups, @wedding.events) > 0 { @is_approved(card) }
    })

  runs = @runs()
  not runs.is_empty() and runs.all(run => @is_approved(run.card))
}

pub fn Order.printed(self, supply: Supply) -> Printed { @shelf.count(supply, @wedding) }

pub fn Order.outdated(self, card: Card) -> Int { @shelf.count_outdated(card, @wedding) }

pub fn Order.set_printed(edit self, supply: Supply, count: Printed) {
  // That one figure is set. No other changes, and nor does an approval or anything else.
  claim identical(self, Order { ..old self, shelf: @shelf })
  claim every other: Supply {
    @printed(other) == if other == supply { count } else { (old self).printed(other) }
  }

  @shelf.set(supply, count, @wedding)
}

pub fn Order.mark_all_printed(edit self) {
  spec jobs = jobs_for(old self)

  // Without a job sheet, nothing can have gone to the press.
  claim if not (old self).is_ready() { identical(self, old self) }
  claim identical(self, Order { ..old self, shelf: @shelf })

  // Each row's To print is added to its figure, and a card that has no row keeps the one it had.
  claim if (old self).is_ready() {
    every job in jobs {
      @printed(job.supply) == (old self).printed(job.supply) + job.quantity
    }
  }

  claim every supply: Supply {
    jobs.any(job => job.supply == supply) or @printed(supply) == (old self).printed(supply)
  }

  // The family isn't asked to pay for any of it again.
  claim if (old self).is_ready() { jobs_for(self).all(job => job.quantity == 0) }

  if not @is_ready() { return }
  proof job_sheet.rows_for_one_thing_agree(self)
  for done, job in jobs_for(self) {
    invariant identical(self, Order { ..old self, shelf: @shelf })
    invariant every each in jobs[..done] { @printed(each.supply) == each.printed + each.quantity }
    invariant every supply: Supply {
      jobs.any(each => each.supply == supply) or @printed(supply) == (old self).printed(supply)
    }

    @set_printed(job.supply, job.printed + job.quantity)
  }

  proof job_sheet.nothing_is_asked_for_twice(old self, self)
}
