// Prepares a reader's download, and saves its new names before any of them can be sent.
import cores
import server/config
import server/slots
import ./catalog { Catalog }
import ./collection
import ./download { Download }
import ./readers { ReaderId }
import ./refusal { Refusal }

const max_plans_at_once = 4
const max_wait = 60s  // for each slot

// All downloads share the latest scan, and the next scan starts from it.
pub shared port Scans = LatestScan { catalog, replace }

pub type LatestScan { latest: Frozen<Catalog> }

pub fn LatestScan.new(root: Path) -> LatestScan {
  LatestScan { latest: Frozen.of(collection.scan(root, Catalog {})) }
}

fn LatestScan.catalog(self) -> Frozen<Catalog> { @latest }

fn LatestScan.replace(edit self, take catalog: Frozen<Catalog>) { @latest = catalog }

pub fn open(root: Path, token: Str) -> Download {
  // **A mapping is only used with its token.**
  claim before plan_and_save(planned_for, _) {
    planned_for.id == readers.id_of(token) and readers.find(token) returned some(planned_for)
  }

  reader = readers.find(token) else fail Refusal.missing
  in_slot("reader {token}", 1, () => {
    catalog = in_slot("scan", 1, () => rescan(root))
    in_slot("plan", max_plans_at_once, () => plan_and_save(reader, catalog))
  })
}

fn in_slot<R, E>(key: Str, count: Int, work: fn() -> R fails E | Refusal) -> R fails E | Refusal {
  slots.run_when_free(key, () => count, max_wait, work) else fail Refusal.busy
}

fn rescan(root: Path) -> Frozen<Catalog> {
  previous = Scans.catalog()
  scanned = collection.scan(root, previous.value)
  if not scanned.is_same_as(previous.value) { Scans.replace(Frozen.of(scanned)) }
  Scans.catalog()
}

fn plan_and_save(reader: readers.Reader, catalog: Frozen<Catalog>) -> Download {
  // No download is returned unless the save has succeeded.
  claim if succeeds { readers.save_names returned _ }

  claim if succeeds { identical(result.layout.outline.catalog, catalog) }

  // **A download has the names that were read back,** and each of its others has been saved.
  claim if succeeds {
    any readers.saved_names(id) returned saved {
      id == reader.id
        and result.layout.names.device == reader.device
        and every name in saved { result.layout.names.paths.get(name.item) == name.path }
        and every item, path in result.layout.names.paths {
          saved.has(readers.SavedName { item, path }) or readers.was_saved(id, item, path)
        }
    }
  }

  if not config.has_memory_for_growth() { fail Refusal.busy }
  saved = readers.saved_names(reader.id)
  planned = cores.compute(
    () => Frozen.of(download.plan(catalog, readers.restore(reader.device, saved)))
  ) else fail Refusal.busy
  prove planned.layout.names.device == reader.device
  prove every name in saved { planned.layout.names.paths.get(name.item) == name.path }
  prove every i, name in saved { planned.layout.names.paths.value_at(i) == name.path }
  readers.save_names(reader.id, planned.layout.names, saved.size)
  planned.into_owned()
}
