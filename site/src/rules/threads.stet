// Lays out a drawing with a thread for each sheet, from the folder that it's in to its species.
// Threads that come together are a lump, and threads that part are a split.
import ./folders
import ./revision { Revision }
import ./specimens { Specimen, SpecimenId }
import ./taxa
import ./texts

const thread_gap = 5
const least_bar_height = 12
const bar_gap = 10

pub data Bar { key title: Text, top: Int, height: Int }

pub data Thread {
  key id: SpecimenId,
  label: Text,
  from_y: Int,
  to_y: Int,
  is_type: Bool,
  changes: Bool,
}

pub data Drawing { folders: List<Bar>, species: List<Bar>, threads: List<Thread>, height: Int }

data Route { specimen: Specimen, species: Text? }
data Column { bars: List<Bar> = [], ends: Map<SpecimenId, Int> = Map(), height: Int = 0 }

pub fn lay_out(revision: Revision) -> Drawing {
  routes = routes_in(revision)
  right = stack(routes.group_by(route => species_title(route)).into_list())

  // A folder goes opposite the middle of its sheets, so that few threads cross.
  labels = folders.in_use(revision)
  by_folder = routes.group_by(route => folder_title(route.specimen, labels)).into_list()
  left = stack(
    by_folder.sorted_by(((_, held)) => held.sum(it => right.ends[it.specimen.id]) / held.size)
  )

  threads = routes.map(route => {
    Specimen { id, sheet, .. } = route.specimen
    Thread {
      id,
      label: sheet.label,
      from_y: left.ends[id],
      to_y: right.ends[id],
      is_type: not revision.names_typified_by(id).is_empty(),
      changes: route.species is some(title)
        and texts.folder_key(title) != folders.holding(route.specimen),
    }
  })

  Drawing {
    folders: left.bars,
    species: right.bars,
    threads,
    height: max(left.height, right.height),
  }
}

fn routes_in(revision: Revision) -> List<Route> {
  placed = taxa.species(revision).flat_map(it => {
    it.members.map(specimen => Route { specimen, species: it.title() })
  })

  placed + revision.unsorted().map(specimen => Route { specimen, species: none })
}

fn species_title(route: Route) -> Text { route.species else "Unsorted" }

fn folder_title(specimen: Specimen, labels: Map<texts.FolderKey, Text>) -> Text {
  labels.get(folders.holding(specimen)) else "Not filed"
}

fn stack(groups: [(Text, List<Route>)]) -> Column {
  var column = Column {}
  for (title, routes) in groups {
    top = column.height + bar_gap / 2
    height = max(routes.size * thread_gap, least_bar_height)
    first_end = top + (height - (routes.size - 1) * thread_gap) / 2
    for at, route in routes { column.ends[route.specimen.id] = first_end + at * thread_gap }
    column.bars.push(Bar { title, top, height })
    column.height += height + bar_gap
  }

  column
}
