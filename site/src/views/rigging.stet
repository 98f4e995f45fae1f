// Names the gear that's rigged during a set, for the band after.
import ../rules/bands { SetIndex }
import ../state
import ../words/names { listed }

// `gone` begins the line for what has gone backstage. What hasn't yet has a line of its own.
pub view Rigging(set: SetIndex, gone: Str) {
  // The band after a finished set may have been cancelled since.
  live plan = state.show.day_during(set).plan
  live rigged = @plan.rigged_for(set + 1)

  for has_gone in [true, false] {
    named = @rigged.filter(gear => state.show.has_rigged(gear, set) == has_gone)
    if named.is_empty() { continue }
    <p class="backstage">
      <b>
        "{if has_gone { gone } else { "Will be rigged during the set," }} for {@plan.bands[set + 1].name}: "
      </b>
      {listed(named.map(gear => "{gear.label}"))}
    </p>
  }
}
