// Sums up what losing each service would do. The key and the report both say just this, so that
// they agree.
import ./flags { exposed_counts, is_exposed }
import ./losses { Losses, is_disabled, is_taken_down }
import ./plan { Plan, SafeguardId, ServiceId }

pub data Impact {
  lost: ServiceId,
  downed: List<ServiceId>,      // The other services that it takes down, in order.
  disabled: List<SafeguardId>,  // The safeguards that it disables, in order.
  exposed_paths: Int,           // How many paths lose all their safeguards with it.
}

// One for each service, in order.
pub fn impacts_of(losses: Losses) -> List<Impact> {
  claim result.size == losses.plan.services.size
    and every lost, impact in result { impact.lost == lost and is_accurate(impact, losses.plan) }

  var downed = losses.downed_services(), disabled = losses.disabled_safeguards()
  exposed_paths = exposed_counts(losses)

  // The lists are moved and not copied, since a long chain makes them large.
  var impacts = List<Impact>()
  for lost in 0..losses.plan.services.size {
    impacts.push(Impact {
      lost,
      downed: replace(edit downed[lost], []),
      disabled: replace(edit disabled[lost], []),
      exposed_paths: exposed_paths[lost],
    })
  }

  impacts
}

spec fn is_accurate(impact: Impact, plan: Plan) -> Bool {
  lost = impact.lost
  every id: ServiceId {
    impact.downed.has(id) == (id != lost and is_taken_down(plan, lost, id))
  }
    and every id: SafeguardId { impact.disabled.has(id) == is_disabled(plan, lost, id) }
    and impact.exposed_paths
      == (plan.causes + plan.consequences).count(path => is_exposed(path, plan, lost))
}
