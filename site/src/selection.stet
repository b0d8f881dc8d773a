// The sheets that have been clicked, to be moved together.
import ./rules/specimens { SpecimenId }

pub var ids: List<SpecimenId> = []

pub fn toggle(id: SpecimenId) {
  if @ids.has(id) { @ids.retain(other => other != id) } else { @ids.push(id) }
}

// Dragging one selected sheet brings the others along.
pub fn picked_up_with(id: SpecimenId) -> List<SpecimenId> {
  if @ids.has(id) { @ids } else { [id] }
}

pub fn clear() { @ids = [] }
