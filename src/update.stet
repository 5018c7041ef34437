// The commands that change which sites a volume holds.
import ./revision { Request }
import ./volume { Volume }

pub data NoSuchSites { names: List<Text> }

// Returns the report.
pub fn remove(image: Path, names: [Text], is_dry_run: Bool) -> Text {
  var opened = if is_dry_run { volume.open_to_read(image) } else { volume.open_to_edit(image) }
  given = Set.of(names).keys().sorted()
  present = Set.of(opened.catalog.sites.map(site => site.name))
  missing = given.filter(name => not present.has(name))
  if not missing.is_empty() { fail NoSuchSites { names: missing } }
  carry_out(edit opened, given.map(name => Request { name }), is_dry_run)
}

fn carry_out(edit opened: Volume, requests: [Request], is_dry_run: Bool) -> Text {
  next = revision.revised(opened.catalog, requests)
  text = revision.report(opened.catalog, next, requests)
  if not is_dry_run and next != opened.catalog {
    opened.replace(next, _ => {})
  }

  text
}
