// For each color, sets the cloth that its rows take beside what the old estimator would have
// bought.
import ./cutting_plan { Plan }
import ./cutting_rows
import ./old_estimate
import ./shortfall { Loss }
import ./workshop { Workshop }

pub data Comparison { plan: Plan, old_length: Size }

pub fn Comparison.is_short(self) -> Bool {
  claim result == (cutting_rows.cloth_taken(@plan.rows) > @old_length)

  @old_length < @plan.length
}

// What the orders would have lacked, had the old estimate been bought.
pub fn Comparison.losses(self) -> List<Loss> {
  claim shortfall.are_the_losses(result, @plan.cuts, @plan.rows, @old_length)
  claim result.is_empty() == not @is_short()

  shortfall.losses(@plan.cuts, @plan.rows, @old_length)
}

pub fn compare(job: Workshop) -> List<Comparison> {
  // Each fabric is compared once, by its own plan.
  claim if succeeds {
    result.size == job.fabrics.size and every index, entry in job.fabrics.entry_list() {
      cutting_plan.is_for(result[index].plan, job, entry.key, entry.value)
    }
  }

  // The plans come first, so that Python never sees a job that's too large to count.
  var plans = List<Plan>()
  for color, fabric in job.fabrics { plans.push(cutting_plan.plan_color(job, color, fabric)) }

  old_lengths = old_estimate.purchases(job)
  var comparisons = List<Comparison>()
  for index, plan in take plans {
    comparisons.push(Comparison { plan, old_length: old_lengths[index] })
  }

  comparisons
}
